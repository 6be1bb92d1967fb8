// Reads a press, a drag or a key. `reach` is how far the pointer has gone, in grid squares.
import ./bench { Bench }
import ./drawing { Vec }
import ./grid { Bounds, Point }
import ./tile { Move, Push, Tile }

pub type Target = tile(Int) | pin(edge: Int) | bench

// The radius of the circle in which a pin can be pressed, which touches the middle of its edge.
pub const pin_reach = 0.56

// A sliver is too thin for a finger to land in, so this much beside it isn't left to the pins. It
// stops short of their heads.
const finger_slack = 0.2

// What a press at `spot` takes, while `tile` is picked up. A browser gives a finger's press to any
// small thing that's near it, so its choice, `touched`, only counts away from the tile and its
// pins.
pub fn aim(
  touched: Target,
  spot: Vec,
  is_finger: Bool,
  index: Int,
  tile: Tile,
  mark_scale: F64,
) -> Target {
  radius = pin_reach * mark_scale
  var gap = -F64.infinity(), target = touched, closest = radius
  for number, edge in tile.edges() {
    (from, to) = (drawing.at(edge.from), drawing.at(edge.to))
    out = drawing.outward(from, to)
    gap = max(gap, (spot - from).dot(out))
    distance = (spot - from.mix(to, 0.5) - out * radius).length()
    if distance < closest { (target, closest) = (:pin(number), distance) }
  }

  slack = if is_finger and target is :pin(_) { finger_slack } else { 0.0 }
  if gap <= slack { :tile(index) } else { target }
}

// The tile follows the pointer from one grid point to the next, and stops at the edge of the bench.
pub fn slide(tile: Tile, bench: Bench, reach: Vec) -> Move {
  wanted = Point { x: nearest(reach.x), y: nearest(reach.y) }
  :slide(wanted.plus(bench.way_back_on(tile.slid(wanted))))
}

// The corner that's furthest from the held edge keeps pace with the pointer, as far as the clay
// will stretch. Only the part of the drag that's along that edge counts.
pub fn lean(tile: Tile, edge: Int, reach: Vec) -> Move {
  held = tile.edge(edge)
  top_layer = tile.layers(held).max() else panic("the tile has no corners")
  notch = drawing.at(held.stride().times(top_layer))
  var notches = nearest(reach.dot(notch) / notch.length_squared())
  while tile.leaned(Push { edge, notches }) is none { notches -= notches.sign() }
  :lean(Push { edge, notches })
}

// An arrow key slides a tile by one square, or leans it by one notch if an edge is held.
pub fn nudge(tile: Tile, held: Int?, arrow: Point) -> Move {
  edge = held else return :slide(arrow)
  :lean(Push { edge, notches: tile.edge(edge).stride().dot(arrow).sign() })
}

// The grid point that's nearest a pointer, in a drawing of `bounds` and a margin that's centered in
// an element. `pointer` and `size` are in pixels. It's none if the pointer is beyond the margin.
pub fn point_on(bounds: Bounds, margin: F64, pointer: Vec, size: Vec) -> Point? {
  (low, high) = (drawing.at(bounds.low) - margin, drawing.at(bounds.high) + margin)
  spot = spot_on(bounds, margin, pointer, size)
  if not (low.x <= spot.x <= high.x and low.y <= spot.y <= high.y) { return none }
  bounds.nearest(Point { x: nearest(spot.x), y: nearest(spot.y) })
}

// Just where the pointer is in such a drawing.
pub fn spot_on(bounds: Bounds, margin: F64, pointer: Vec, size: Vec) -> Vec {
  (low, high) = (drawing.at(bounds.low), drawing.at(bounds.high))
  drawn = high - low + 2.0 * margin
  low.mix(high, 0.5) + (pointer - size / 2.0) * max(drawn.x / size.x, drawn.y / size.y)
}

fn nearest(value: F64) -> Int { value.round().to_int_clamped(-99, 99) }
