// Turns shapes into the text of SVG attributes. One unit of a drawing is one grid square.
import vectors { vec2 }
import ./grid { Bounds, Edge, Point }
import ./tile { Tile }

pub type Vec = vectors.Vec2<F64>

pub fn at(point: Point) -> Vec { vec2(F64(point.x), F64(point.y)) }

pub fn corners_of(tile: Tile) -> List<Vec> { tile.corners.map(at) }

pub fn middle(corners: [Vec]) -> Vec {
  vec2(corners.sum(corner => corner.x), corners.sum(corner => corner.y)) / F64(corners.size)
}

pub fn middle_of(tile: Tile) -> Vec { middle(corners_of(tile)) }

// Adding zero turns -0 into 0.
fn number(value: F64) -> Text { "{value.round_to(3) + 0.0}" }

pub fn pair(spot: Vec) -> Text { "{number(spot.x)},{number(spot.y)}" }

pub fn polygon(corners: [Vec]) -> Text { "M{corners.map(pair).join(" ")}Z" }

pub fn line(from: Vec, to: Vec) -> Text { "M{pair(from)} {pair(to)}" }

pub fn arrow(from: Vec, to: Vec) -> Text {
  (back, out) = ((from - to).normalize_or_zero() * 0.35, outward(from, to) * 0.3)
  line(from, to) + line(to + back + out, to) + line(to + back - out, to)
}

pub fn polygons(tiles: [Tile]) -> Text { tiles.map(tile => polygon(corners_of(tile))).join("") }

// A line of no length is a dot, if it's stroked with round caps.
pub fn dot(spot: Vec) -> Text { "M{pair(spot)}h0" }

pub fn grid_dots(bounds: Bounds) -> Text {
  var path = ""
  for y in bounds.low.y..=bounds.high.y {
    for x in bounds.low.x..=bounds.high.x { path.add(dot(at(Point { x, y }))) }
  }

  path
}

// The transform that takes a tile as it was dealt to the same tile now. Three corners settle it.
pub fn distortion(dealt: [Vec], now: [Vec]) -> Text {
  (u, v) = (dealt[1] - dealt[0], dealt[2] - dealt[0])
  (new_u, new_v) = (now[1] - now[0], now[2] - now[0])
  x_axis = (new_u * v.y - new_v * u.y) / u.cross(v)
  y_axis = (new_v * u.x - new_u * v.x) / u.cross(v)
  origin = now[0] - x_axis * dealt[0].x - y_axis * dealt[0].y
  "matrix({pair(x_axis)} {pair(y_axis)} {pair(origin)})"
}

// Level stripes across a tile, one to each row of the grid. Each covers that row from `top` to
// `bottom`, which are between 0 and 1.
pub fn stripes(tile: Tile, top: F64, bottom: F64) -> Text {
  (box, corners) = (tile.bounds(), corners_of(tile))
  var path = ""
  for row in box.low.y..box.high.y {
    (upper, lower) = (F64(row) + top, F64(row) + bottom)
    (upper_left, upper_right) = span_at(corners, upper)
    (lower_left, lower_right) = span_at(corners, lower)
    path.add(polygon([
      vec2(upper_left, upper),
      vec2(upper_right, upper),
      vec2(lower_right, lower),
      vec2(lower_left, lower),
    ]))
  }

  path
}

// Upright lines across a tile, one to each column. A push along the stripes leaves them as they
// were, so it's these that record it.
pub fn combing(tile: Tile) -> Text {
  box = tile.bounds()
  flipped = corners_of(tile).map(corner => vec2(corner.y, corner.x))
  var path = ""
  for column in box.low.x..box.high.x {
    x = F64(column) + 0.5
    (top, bottom) = span_at(flipped, x)
    path.add(line(vec2(x, top), vec2(x, bottom)))
  }

  path
}

// Where a level line enters a convex shape, and where it leaves.
fn span_at(corners: [Vec], y: F64) -> (F64, F64) {
  var left = F64.infinity(), right = -F64.infinity()
  for i, from in corners {
    to = corners[(i + 1) % corners.size]
    if (from.y < y) == (to.y < y) { continue }
    x = from.x + (to.x - from.x) * (y - from.y) / (to.y - from.y)
    (left, right) = (min(left, x), max(right, x))
  }

  (left, right)
}

// The direction that points out of a tile, across the edge between two of its corners.
pub fn outward(from: Vec, to: Vec) -> Vec {
  along = (to - from).normalize_or_zero()
  vec2(along.y, -along.x)
}

// One sloping side of a tile. `light` runs from -1 in full shade to 1 where it faces the lamp.
pub data Bevel { path: Text, light: F64 }

pub fn bevels(corners: [Vec], width: F64) -> List<Bevel> {
  count = corners.size
  normals = List.filled_by(count, i => outward(corners[i], corners[(i + 1) % count]))
  inner = List.filled_by(count, i => {
    (before, after) = (normals[(i + count - 1) % count], normals[i])
    corners[i] - (before + after) * (width / max(1.0 + before.dot(after), 0.004))
  })

  List.filled_by(count, i => {
    next = (i + 1) % count
    Bevel {
      path: polygon([corners[i], corners[next], inner[next], inner[i]]),
      light: normals[i].dot(vec2(-0.5, -0.866)),
    }
  })
}
