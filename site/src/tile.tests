import ./grid { points }
import ./testing/samples { tile_at }

const square = tile_at([(0, 0), (2, 0), (2, 2), (0, 2)])
const wedge = tile_at([(0, 3), (1, 0), (2, 3)])
const kite = tile_at([(2, 0), (4, 2), (2, 5), (0, 2)])

test "a square leans into a long diamond, one grid point to a notch" {
  expect square.leaned(Push { edge: 2, notches: -3 }) == tile_at([(3, 0), (5, 0), (2, 2), (0, 2)])
  expect square.leaned(Push { edge: 1, notches: 1 }) == tile_at([(0, 1), (2, 0), (2, 2), (0, 3)])
}

test "a blunt triangle leans into a horn" {
  expect wedge.leaned(Push { edge: 2, notches: 5 }) == tile_at([(0, 3), (-4, 0), (2, 3)])
}

test "along a slanted edge, a notch goes to the next grid point in that direction" {
  expect wedge.leaned(Push { edge: 0, notches: 1 }) == tile_at([(0, 3), (1, 0), (3, 0)])
}

test "a corner that's twice as far from the held edge slides twice as far" {
  tile = tile_at([(0, 0), (3, 0), (3, 2), (0, 4)])
  expect tile.leaned(Push { edge: 0, notches: 1 }) == tile_at([(0, 0), (3, 0), (4, 2), (2, 4)])
}

test "a push is refused if it would stretch the tile past 12, or names no edge" {
  expect square.leaned(Push { edge: 0, notches: 10 }) is not none
  expect square.leaned(Push { edge: 0, notches: 11 }) is none
  expect square.leaned(Push { edge: 1, notches: -11 }) is none
  expect wedge.leaned(Push { edge: 3, notches: 1 }) is none
}

test "areas are counted in half squares" {
  expect [square, wedge, kite].map(tile => tile.half_squares()) == [8, 6, 20]
}

test "a tile is convex and clockwise, with three or four corners" {
  expect Tile.of(points([(0, 0), (0, 2), (2, 0)])) is none
  expect Tile.of(points([(0, 0), (1, 0), (2, 0), (0, 2)])) is none
  expect Tile.of(points([(0, 0), (4, 0), (1, 1), (0, 4)])) is none
  expect Tile.of(points([(0, 0), (2, 0), (3, 1), (2, 2), (0, 2)])) is none
  expect Tile.of([]) is none
}

test "a right turn is clockwise, about the grid point nearest the middle" {
  expect wedge.turned(:right) == tile_at([(0, 1), (3, 2), (0, 3)])
  expect wedge.turned(:left) == tile_at([(2, 3), (-1, 2), (2, 1)])
}

type Notches = Int where -4 <= it <= 4

test "four turns leave a leaned tile where it was" (notches: Notches, turn: Turn) {
  tile = each(square, wedge, kite).leaned(Push { edge: each(0..3), notches }) else return
  expect tile.turned(turn).turned(turn).turned(turn).turned(turn) == tile
}
