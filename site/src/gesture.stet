// Reads a drag or a key as a move. `reach` is how far the pointer has gone, in grid squares.
import ./bench { Bench }
import ./drawing { Vec }
import ./grid { Bounds, Point }
import ./tile { Move, Push, Tile }

// The tile follows the pointer from one grid point to the next, and stops at the edge of the bench.
pub fn slide(tile: Tile, bench: Bench, reach: Vec) -> Move {
  wanted = Point { x: nearest(reach.x), y: nearest(reach.y) }
  :slide(wanted.plus(bench.way_back_on(tile.slid(wanted))))
}

// The corner that's furthest from the held edge keeps pace with the pointer, as far as the clay
// will stretch. Only the part of the drag that's along that edge counts.
pub fn lean(tile: Tile, edge: Int, reach: Vec) -> Move {
  held = tile.edge(edge)
  top_layer = tile.layers(held).max() else panic("the tile has no corners")
  notch = drawing.at(held.stride().times(top_layer))
  var notches = nearest(reach.dot(notch) / notch.length_squared())
  while tile.leaned(Push { edge, notches }) is none { notches -= notches.sign() }
  :lean(Push { edge, notches })
}

// An arrow key slides a tile by one square, or leans it by one notch if an edge is held.
pub fn nudge(tile: Tile, held: Int?, arrow: Point) -> Move {
  edge = held else return :slide(arrow)
  :lean(Push { edge, notches: tile.edge(edge).stride().dot(arrow).sign() })
}

// The grid point that's nearest a pointer, in a drawing of `bounds` and a margin that's centered in
// an element. `pointer` and `size` are in pixels. It's none if the pointer is beyond the margin.
pub fn point_on(bounds: Bounds, margin: F64, pointer: Vec, size: Vec) -> Point? {
  (low, high) = (drawing.at(bounds.low), drawing.at(bounds.high))
  drawn = high - low + 2.0 * margin
  reach = (pointer - size / 2.0) * max(drawn.x / size.x, drawn.y / size.y)
  if 2.0 * reach.x.abs() > drawn.x or 2.0 * reach.y.abs() > drawn.y { return none }
  spot = low.mix(high, 0.5) + reach
  bounds.nearest(Point { x: nearest(spot.x), y: nearest(spot.y) })
}

fn nearest(value: F64) -> Int { value.round().to_int_clamped(-99, 99) }
