import ./grid { Point, points }
import ./tile { Tile, tile_at }

const whole = [tile_at([(0, 0), (4, 0), (4, 2), (0, 2)])]
const left = tile_at([(0, 0), (2, 0), (2, 2), (0, 2)])
const right = left.slid(Point { x: 2 })

test "a figure can be filled by a cut that isn't its own" {
  expect fills([left, right], whole)
  expect fills(whole, [right, left])
}

test "one tile's corner may touch the middle of another's edge" {
  half = tile_at([(0, 0), (4, 0), (0, 2)])
  expect fills([half, tile_at([(4, 0), (4, 2), (2, 1)]), tile_at([(2, 1), (4, 2), (0, 2)])], whole)
}

test "a gap, an overlap or a tile that's left over isn't a fill" {
  expect not fills([], whole)
  expect not fills([left], whole)
  expect not fills([left, right, right], whole)
  expect not fills([left, right, right.slid(Point { y: 5 })], whole)
}

test "an overlap doesn't make up for a gap of the same area" {
  expect not fills([left, left], whole)
  expect not fills([left, left.slid(Point { x: 1 })], whole)
}

test "the right shape in the wrong place isn't a fill" {
  expect not fills([right, right.slid(Point { x: 2 })], whole)
}

test "an outline leaves out the seams" {
  steps = outline([left, right])
  expect steps.size == 12
  expect steps.sorted() == outline(whole).sorted()
  expect seams([left, right]).map(step => step.from) == points([(2, 0), (2, 1)])
}
