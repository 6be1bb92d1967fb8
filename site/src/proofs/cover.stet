part of cover

// The proof sends a ray to the right from a spot, and counts the edges that cross it. An edge
// that's heading down counts as 1, and one that's heading up as -1. For a whole tile that comes to
// 1 if the spot is inside and 0 if it's outside. Cutting an edge into steps doesn't change the
// count, and steps that cancel add nothing to it.
spec fn crossing(from: Point, to: Point, spot: Spot) -> Int {
  if from.y * spot.scale <= spot.y < to.y * spot.scale and side(from, to, spot) > 0 { return 1 }
  if to.y * spot.scale <= spot.y < from.y * spot.scale and side(from, to, spot) < 0 { return -1 }
  0
}

spec fn crossings(steps: [Edge], spot: Spot) -> Int {
  steps.sum(step => crossing(step.from, step.to, spot))
}

spec fn winding(tile: Tile, spot: Spot) -> Int {
  c = tile.corners
  crossing(c[0], c[1], spot)
    + crossing(c[1], c[2], spot)
    + if c.size == 3 {
      crossing(c[2], c[0], spot)
    } else {
      crossing(c[2], c[3], spot) + crossing(c[3], c[0], spot)
    }
}

spec fn windings(tiles: [Tile], spot: Spot) -> Int { tiles.sum(tile => winding(tile, spot)) }

proof fn crossings_add_up(a: Point, b: Point, c: Point, stride: Point, count: Int, spot: Spot) {
  require count >= 0 and b.x == a.x + stride.x * count and b.y == a.y + stride.y * count
  require c.x == b.x + stride.x and c.y == b.y + stride.y
  claim crossing(a, b, spot) + crossing(b, c, spot) == crossing(a, c, spot)

  prove side(a, b, spot) == count * side(b, c, spot)
  prove side(a, c, spot) == side(a, b, spot) + side(b, c, spot)
  prove (b.y - a.y) * spot.scale == count * ((c.y - b.y) * spot.scale)
}

proof fn order_is_ignored(a: [Edge], b: [Edge]) {
  require is_permutation(a, b)
  claim every spot: Spot { crossings(a, spot) == crossings(b, spot) }
}

proof fn windings_are_depths(tiles: [Tile]) {
  claim every spot: Spot {
    if is_off_edges(tiles, spot) { windings(tiles, spot) == depth(tiles, spot) }
  } by {
    windings_are_depth(tiles, spot)
  }
}

proof fn windings_are_depth(tiles: [Tile], spot: Spot) {
  claim if is_off_edges(tiles, spot) { windings(tiles, spot) == depth(tiles, spot) }

  if tiles.last() is some(last) {
    tile_winds_once(last, spot)
    windings_are_depth(tiles[..tiles.size - 1], spot)
  }
}

proof fn tile_winds_once(tile: Tile, spot: Spot) {
  claim if is_inside(tile, spot) { winding(tile, spot) == 1 }
  claim if is_outside(tile, spot) { winding(tile, spot) == 0 }

  spec c = tile.corners
  triangle_winds_once(c[0], c[1], c[2], spot)
  if c.size == 4 {
    quadrilateral_winds_once(c[0], c[1], c[2], c[3], spot)
    quadrilateral_winds_once(c[1], c[2], c[3], c[0], spot)
    quadrilateral_winds_once(c[2], c[3], c[0], c[1], spot)
    quadrilateral_winds_once(c[3], c[0], c[1], c[2], spot)
  }
}

// A quadrilateral is two triangles, and their crossings of the diagonal cancel.
proof fn quadrilateral_winds_once(a: Point, b: Point, c: Point, d: Point, spot: Spot) {
  require exact_sweep(a, b, c) > 0 and exact_sweep(c, d, a) > 0 and exact_sweep(d, a, b) > 0

  spec (ab, bc, cd, da) = (side(a, b, spot), side(b, c, spot), side(c, d, spot), side(d, a, spot))
  spec count =
    crossing(a, b, spot) + crossing(b, c, spot) + crossing(c, d, spot) + crossing(d, a, spot)
  claim if ab > 0 and bc > 0 and cd > 0 and da > 0 { count == 1 }
  claim if ab < 0 { count == 0 }

  triangle_winds_once(a, b, c, spot)
  triangle_winds_once(c, d, a, spot)
  prove ab * exact_sweep(c, d, a)
    == da * exact_sweep(a, b, c) + side(a, c, spot) * exact_sweep(d, a, b)

  // So a spot that's beyond ab is outside the other triangle too.
  prove if ab < 0 { da < 0 or side(a, c, spot) < 0 }
}

proof fn triangle_winds_once(a: Point, b: Point, c: Point, spot: Spot) {
  require exact_sweep(a, b, c) > 0

  spec (ab, bc, ca) = (side(a, b, spot), side(b, c, spot), side(c, a, spot))
  spec count = crossing(a, b, spot) + crossing(b, c, spot) + crossing(c, a, spot)
  claim if ab > 0 and bc > 0 and ca > 0 { count == 1 }
  claim if ab < 0 or bc < 0 or ca < 0 { count == 0 }

  // A spot that's on an edge counts if that edge is on the left or along the top.
  claim if ab > 0 and bc > 0 and ca == 0 {
    count == if c.y > a.y or (c.y == a.y and c.x < a.x) { 1 } else { 0 }
  }

  // The three sides are the spot's barycentric coordinates.
  prove ab + bc + ca == spot.scale * exact_sweep(a, b, c)
  prove ab * (c.y * spot.scale - spot.y)
      + bc * (a.y * spot.scale - spot.y)
      + ca * (b.y * spot.scale - spot.y)
    == 0
}

pub proof fn depth_ignores_order(a: [Tile], b: [Tile], spot: Spot) {
  require is_permutation(a, b)
  claim depth(a, spot) == depth(b, spot)

  permutation_sum(a, b, tile => Int(is_inside(tile, spot)))
  depth_is_sum(a, spot)
  depth_is_sum(b, spot)
}

proof fn depth_is_sum(tiles: [Tile], spot: Spot) {
  claim depth(tiles, spot) == tiles.sum(tile => Int(is_inside(tile, spot)))
}
