import ./figures { Figure }
import ./grid { Point, points }
import ./testing/samples { tile_at }
import ./tile { Tile }

const whole = [tile_at([(0, 0), (4, 0), (4, 2), (0, 2)])]
const left = tile_at([(0, 0), (2, 0), (2, 2), (0, 2)])
const right = left.slid(Point { x: 2 })

test "a figure can be filled by a cut that isn't its own" {
  expect fills([left, right], whole)
  expect fills(whole, [right, left])
}

test "one tile's corner may touch the middle of another's edge" {
  half = tile_at([(0, 0), (4, 0), (0, 2)])
  expect fills([half, tile_at([(4, 0), (4, 2), (2, 1)]), tile_at([(2, 1), (4, 2), (0, 2)])], whole)
}

test "a gap, an overlap or a tile that's left over isn't a fill" {
  expect not fills([], whole)
  expect not fills([left], whole)
  expect not fills([left, right, right], whole)
  expect not fills([left, right, right.slid(Point { y: 5 })], whole)
}

test "an overlap doesn't make up for a gap of the same area" {
  expect not fills([left, left], whole)
  expect not fills([left, left.slid(Point { x: 1 })], whole)
}

test "the right shape in the wrong place isn't a fill" {
  expect not fills([right, right.slid(Point { x: 2 })], whole)
}

test "an outline leaves out the seams" {
  steps = outline([left, right])
  expect steps.size == 12
  expect steps.sorted() == outline(whole).sorted()
  expect seams([left, right]).map(step => step.from) == points([(2, 0), (2, 1)])
}

// Cuts a tile in two, from one of its corners to a grid point on another edge.
fn cut_in_two(tile: Tile, corner: Int, stop: Int) -> List<Tile> {
  c = List.filled_by(tile.corners.size, i => tile.corners[(corner + i) % tile.corners.size])
  far = Edge { from: c[1], to: c[2] }
  point = far.from.plus(far.stride().times(1 + stop % far.stride_count()))
  rest = [c[0], point] + c[if point == c[2] { 3 } else { 2 }..]
  if rest.size < 3 { return [tile] }
  [[c[0], c[1], point].list(), rest].map(part => Tile.of(part) else panic("a half isn't a tile"))
}

test "any figure is filled by smaller pieces, but not if one is lost or laid twice" (
  figure: Figure,
  cuts: List<(u8, u8, u8)>,
  odd_one: u8,
) {
  var tiles = figure.tiles()
  for (number, corner, stop) in cuts.first_items(12) {
    tiles += cut_in_two(tiles.remove(Int(number) % tiles.size), corner, stop)
  }

  expect fills(tiles, figure.tiles())
  index = Int(odd_one) % tiles.size
  expect not fills(tiles + [tiles[index]], figure.tiles())
  expect not fills(tiles[..index] + tiles[index + 1..], figure.tiles())
}
