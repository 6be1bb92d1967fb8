import vectors { vec2 }
import ./testing/samples { tile_at }

test "on a slanted edge, a notch takes a drag from one grid point to the next along it" {
  wedge = tile_at([(0, 0), (4, 2), (0, 3)])
  expect lean(wedge, 0, vec2(4.1, 1.9)) == :lean(Push { edge: 0, notches: 2 })
  expect lean(wedge, 0, vec2(-1.0, 2.0)) == :lean(Push { edge: 0, notches: 0 })
}

test "it's the furthest corner that keeps pace with the pointer" {
  tile = tile_at([(0, 0), (3, 0), (3, 2), (0, 4)])
  expect lean(tile, 0, vec2(-4.0, 0.0)) == :lean(Push { edge: 0, notches: -2 })
}

test "a finger just beside a sliver takes it, though a mouse there takes the pin" {
  sliver = tile_at([(0, 0), (8, 0), (0, 1)])
  expect aim(:pin(0), vec2(4.0, -0.1), true, 5, sliver, 1.5) == :tile(5)
  expect aim(:pin(0), vec2(4.0, -0.1), false, 5, sliver, 1.5) == :pin(0)
}

test "a pin is taken from outside the tile, and beyond its reach the browser's choice stands" {
  sliver = tile_at([(0, 0), (8, 0), (0, 1)])
  touched = each(Target.tile(5), :tile(2), :pin(1), :bench)
  expect aim(touched, vec2(4.0, -0.75), true, 5, sliver, 1.5) == :pin(0)
  expect aim(touched, vec2(6.0, -0.75), true, 5, sliver, 1.5) == touched
}
