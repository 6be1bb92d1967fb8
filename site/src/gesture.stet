// Reads a drag or a key as a move. `reach` is how far the pointer has gone, in grid squares.
import ./bench { Bench }
import ./drawing { Vec }
import ./grid { Point }
import ./tile { Move, Push, Tile }

// The tile follows the pointer from one grid point to the next, and stops at the edge of the bench.
pub fn slide(tile: Tile, bench: Bench, reach: Vec) -> Move {
  wanted = Point { x: nearest(reach.x), y: nearest(reach.y) }
  :slide(wanted.plus(bench.way_back_on(tile.slid(wanted))))
}

// The corner that's furthest from the held edge keeps pace with the pointer, as far as the clay
// will stretch. Only the part of the drag that's along that edge counts.
pub fn lean(tile: Tile, edge: Int, reach: Vec) -> Move {
  held = tile.edge(edge)
  top_layer = tile.layers(held).max() else panic("the tile has no corners")
  notch = drawing.at(held.stride().times(top_layer))
  var notches = nearest(reach.dot(notch) / notch.length_squared())
  while tile.leaned(Push { edge, notches }) is none { notches -= notches.sign() }
  :lean(Push { edge, notches })
}

// An arrow key slides a tile by one square, or leans it by one notch if an edge is held.
pub fn nudge(tile: Tile, held: Int?, arrow: Point) -> Move {
  edge = held else return :slide(arrow)
  :lean(Push { edge, notches: tile.edge(edge).stride().dot(arrow).sign() })
}

fn nearest(value: F64) -> Int { value.round().to_int_clamped(-99, 99) }
