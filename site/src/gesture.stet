// Reads a drag as a move. `reach` is how far the pointer has gone, in grid squares.
import ./bench { Bench }
import ./drawing { Vec }
import ./grid { Point }
import ./tile { Move, Tile }

// The tile follows the pointer from one grid point to the next, and stops at the edge of the bench.
pub fn slide(tile: Tile, bench: Bench, reach: Vec) -> Move {
  wanted = Point { x: nearest(reach.x), y: nearest(reach.y) }
  :slide(wanted.plus(bench.way_back_on(tile.slid(wanted))))
}

fn nearest(value: F64) -> Int { value.round().to_int_clamped(-99, 99) }
