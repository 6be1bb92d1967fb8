// Reads a press, a drag or a key. `travel` is how far the pointer has gone, in grid squares.
import ./bench { Bench }
import ./drawing { Vec }
import ./grid { Point }
import ./tile { Move, Push, Tile }
import ./viewport { Viewport }

pub type Target = tile(Int) | pin(edge: Int) | bench

// The radius of the circle in which a pin can be pressed, which touches the middle of its edge.
pub const pin_radius = 0.56

// A sliver is too thin for a finger to land in, so this much beside it isn't left to the pins. It
// stops short of their heads.
const finger_slack = 0.2

// `touched` is what the browser gave the press to, and `spot` is where its middle is on the bench.
pub data Press { touched: Target, spot: Vec, is_finger: Bool }

// What a press takes while `tile`, which is number `index`, is picked up. A browser gives a
// finger's press to any small thing that's near it, so its choice only counts away from the tile
// and its pins.
pub fn Press.target(self, index: Int, tile: Tile, mark_scale: F64) -> Target {
  beside: Target = if pin_at(@spot, tile, mark_scale) is some(edge) { :pin(edge) } else { @touched }
  slack = if @is_finger and beside is :pin(_) { finger_slack } else { 0.0 }
  if distance_outside(@spot, tile) <= slack { :tile(index) } else { beside }
}

// The edge of the nearest pin whose circle the spot is in.
fn pin_at(spot: Vec, tile: Tile, mark_scale: F64) -> Int? {
  radius = pin_radius * mark_scale
  distances = tile.edges().map(edge => {
    (from, to) = (drawing.at(edge.from), drawing.at(edge.to))
    (spot - from.mix(to, 0.5) - drawing.outward(from, to) * radius).length()
  })

  List
    .filled_by(distances.size, edge => edge)
    .filter(edge => distances[edge] < radius)
    .min_by(edge => distances[edge])
}

// How far the spot is beyond the edge that it's furthest beyond. It's negative inside the tile.
fn distance_outside(spot: Vec, tile: Tile) -> F64 {
  distances = tile.edges().map(edge => {
    (from, to) = (drawing.at(edge.from), drawing.at(edge.to))
    (spot - from).dot(drawing.outward(from, to))
  })

  distances.max() else panic("the tile has no edges")
}

// The tile follows the pointer from one grid point to the next, and stops at the edge of the bench.
pub fn slide(tile: Tile, bench: Bench, travel: Vec) -> Move {
  wanted = Point { x: nearest(travel.x), y: nearest(travel.y) }
  :slide(wanted.plus(bench.way_back_on(tile.slid(wanted))))
}

// The corner that's furthest from the held edge keeps pace with the pointer, as far as the clay
// will stretch. Only the part of the drag that's along that edge counts.
pub fn lean(tile: Tile, edge: Int, travel: Vec) -> Move {
  held = tile.edge(edge)
  top_layer = tile.layers(held).max() else panic("the tile has no corners")
  notch = drawing.at(held.stride().times(top_layer))
  var notches = nearest(travel.dot(notch) / notch.length_squared())
  while tile.leaned(Push { edge, notches }) is none { notches -= notches.sign() }
  :lean(Push { edge, notches })
}

// An arrow key slides a tile by one square, or leans it by one notch if an edge is held.
pub fn nudge(tile: Tile, held: Int?, arrow: Point) -> Move {
  edge = held else return :slide(arrow)
  :lean(Push { edge, notches: tile.edge(edge).stride().dot(arrow).sign() })
}

// The grid point that's nearest a pointer. It's none if the pointer is beyond the margin.
pub fn point_on(viewport: Viewport, pointer: Vec, size: Vec) -> Point? {
  spot = viewport.spot_under(pointer, size)
  if not viewport.has(spot) { return none }
  viewport.bounds.nearest(Point { x: nearest(spot.x), y: nearest(spot.y) })
}

fn nearest(value: F64) -> Int { value.round().to_int_clamped(-99, 99) }
