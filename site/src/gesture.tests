import vectors { vec2 }
import ./tile { tile_at }

test "on a slanted edge, a notch takes a drag from one grid point to the next along it" {
  wedge = tile_at([(0, 0), (4, 2), (0, 3)])
  expect lean(wedge, 0, vec2(4.1, 1.9)) == :lean(Push { edge: 0, notches: 2 })
  expect lean(wedge, 0, vec2(-1.0, 2.0)) == :lean(Push { edge: 0, notches: 0 })
}

test "it's the furthest corner that keeps pace with the pointer" {
  tile = tile_at([(0, 0), (3, 0), (3, 2), (0, 4)])
  expect lean(tile, 0, vec2(-4.0, 0.0)) == :lean(Push { edge: 0, notches: -2 })
}
