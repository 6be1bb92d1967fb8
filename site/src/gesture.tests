import vectors { vec2 }
import ./testing/samples { tile_at }

test "on a slanted edge, a notch takes a drag from one grid point to the next along it" {
  wedge = tile_at([(0, 0), (4, 2), (0, 3)])
  expect lean(wedge, 0, vec2(4.1, 1.9)) == :lean(Push { edge: 0, notches: 2 })
  expect lean(wedge, 0, vec2(-1.0, 2.0)) == :lean(Push { edge: 0, notches: 0 })
}

test "it's the furthest corner that keeps pace with the pointer" {
  tile = tile_at([(0, 0), (3, 0), (3, 2), (0, 4)])
  expect lean(tile, 0, vec2(-4.0, 0.0)) == :lean(Push { edge: 0, notches: -2 })
}

// The sliver is tile 5, and is picked up on a small screen.
fn taken_by(press: Press) -> Target { press.target(5, tile_at([(0, 0), (8, 0), (0, 1)]), 1.5) }

test "a finger just beside a sliver takes it, though a mouse there takes the pin" {
  expect taken_by(Press { touched: :pin(0), spot: vec2(4.0, -0.1), is_finger: true }) == :tile(5)
  expect taken_by(Press { touched: :pin(0), spot: vec2(4.0, -0.1), is_finger: false }) == :pin(0)
}

test "a pin is taken from outside the tile, and beyond its circle the browser's choice stands" {
  touched = each(Target.tile(5), :tile(2), :pin(1), :bench)
  expect taken_by(Press { touched, spot: vec2(4.0, -0.75), is_finger: true }) == :pin(0)
  expect taken_by(Press { touched, spot: vec2(6.0, -0.75), is_finger: true }) == touched
}
