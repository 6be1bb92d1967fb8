// Decides whether some tiles fill a figure, with no gap and no overlap.
//
// Walk clockwise round every tile, from one grid point to the next. Where two tiles meet, each step
// of one is undone by a step of the other, so what's left is the outline of all that they cover.
// Now walk round the figure the other way. If that cancels the rest, the tiles fill it exactly.
import ./exact { Vector, way }
import ./form { is_short }
import ./grid { Edge, Point, exact_sweep }
import ./tile { Tile }

part proofs/cover
part proofs/any_cut

// Any point with rational coordinates, on or off the grid. It's at (x / scale, y / scale).
pub spec data Spot { x: Int, y: Int, scale: Int where it > 0 }

// This is positive on the inner side of a tile's edge, and 0 in line with the edge.
pub spec fn side(from: Point, to: Point, spot: Spot) -> Int {
  (to.x - from.x) * (spot.y - from.y * spot.scale)
    - (to.y - from.y) * (spot.x - from.x * spot.scale)
}

pub spec fn is_inside(tile: Tile, spot: Spot) -> Bool {
  c = tile.corners
  side(c[0], c[1], spot) > 0
    and side(c[1], c[2], spot) > 0
    and if c.size == 3 {
      side(c[2], c[0], spot) > 0
    } else {
      side(c[2], c[3], spot) > 0 and side(c[3], c[0], spot) > 0
    }
}

pub spec fn is_outside(tile: Tile, spot: Spot) -> Bool {
  c = tile.corners
  side(c[0], c[1], spot) < 0
    or side(c[1], c[2], spot) < 0
    or if c.size == 3 {
      side(c[2], c[0], spot) < 0
    } else {
      side(c[2], c[3], spot) < 0 or side(c[3], c[0], spot) < 0
    }
}

pub spec fn is_off_edges(tiles: [Tile], spot: Spot) -> Bool {
  every tile in tiles { is_inside(tile, spot) or is_outside(tile, spot) }
}

// How many of the tiles lie over a spot.
pub spec fn depth(tiles: [Tile], spot: Spot) -> Int { tiles.count(tile => is_inside(tile, spot)) }

// A gap would be a spot with less clay than the figure has, and an overlap one with more.
pub spec fn is_same_cover(tiles: [Tile], figure: [Tile]) -> Bool {
  every spot: Spot {
    if is_off_edges(tiles, spot) and is_off_edges(figure, spot) {
      depth(tiles, spot) == depth(figure, spot)
    }
  }
}

// A figure is given as one way to cut it into tiles, but any other way fills it too.
pub fn fills(tiles: [Tile], figure: [Tile]) -> Bool {
  claim result == is_same_cover(tiles, figure)

  proof windings_are_depths(tiles)   // A ray from a spot leaves each tile that's over it once.
  proof windings_are_depths(figure)  // The figure's depth is counted in the same way.
  (walked, wanted) = (walk_round(tiles), walk_round(figure))
  proof if is_same_cover(tiles, figure) { same_cover_has_same_steps(tiles, figure, walked, wanted) }
  there = walked + backward(wanted)
  back = wanted + backward(walked)
  prove if is_same_cover(tiles, figure) { is_permutation(there, back) }
  are_same_steps(there, back)
}

fn are_same_steps(a: [Edge], b: [Edge]) -> Bool {
  claim if is_permutation(a, b) { result }
  claim if result {
    every spot: Spot { crossings(a, spot) == crossings(b, spot) }
  }

  (sorted_a, sorted_b) = (a.sorted(), b.sorted())
  proof order_is_ignored(a, sorted_a)  // Sorting doesn't change how often a ray is crossed.
  proof order_is_ignored(b, sorted_b)  // Nor does it in the other list.
  sorted_a == sorted_b
}

// The steps round the edge of all that some tiles cover, if they don't overlap.
pub fn outline(tiles: [Tile]) -> List<Edge> {
  steps = walk_round(tiles)
  steps.filter(step => not steps.has(step.reversed()))
}

// The steps along which two tiles meet, each given once.
pub fn seams(tiles: [Tile]) -> List<Edge> {
  steps = walk_round(tiles)
  steps.filter(step => step.from < step.to and steps.has(step.reversed()))
}

fn walk_round(tiles: [Tile]) -> List<Edge> {
  claim every spot: Spot { crossings(result, spot) == windings(tiles, spot) }
  claim is_round_walk(result)

  var steps = List<Edge>()
  for done, tile in tiles {
    invariant every spot: Spot { crossings(steps, spot) == windings(tiles[..done], spot) }
    invariant is_round_walk(steps)

    steps.append(walk_round_tile(tile))
  }

  steps
}

fn walk_round_tile(tile: Tile) -> List<Edge> {
  claim every spot: Spot { crossings(result, spot) == winding(tile, spot) }
  claim is_round_walk(result)

  steps = walk_along(tile.edge(0)) + walk_along(tile.edge(1)) + walk_along(tile.edge(2))
  if tile.corners.size == 3 { steps } else { steps + walk_along(tile.edge(3)) }
}

fn walk_along(edge: Edge) -> List<Edge> {
  require edge.from != edge.to
  proved require is_short(way(edge.from, edge.to))
  claim is_walk(result, edge.from, edge.to)
  claim every spot: Spot {
    crossings(result, spot) == crossing(edge.from, edge.to, spot)
  }

  stride = edge.stride()
  proof exact.lowest_terms_are_lowest(way(edge.from, edge.to))
  var steps = List<Edge>(), from = edge.from
  for done in 0..edge.stride_count() {
    invariant every spot: Spot { crossings(steps, spot) == crossing(edge.from, from, spot) }
    invariant is_walk(steps, edge.from, from)

    to = from.plus(stride)
    prove every spot: Spot {
      crossing(edge.from, from, spot) + crossing(from, to, spot) == crossing(edge.from, to, spot)
    } by {
      crossings_add_up(edge.from, from, to, stride, done, spot)
    }

    steps.push(Edge { from, to })
    from = to
  }

  steps
}

fn backward(steps: [Edge]) -> List<Edge> {
  claim every spot: Spot { crossings(result, spot) == -crossings(steps, spot) }
  claim every step: Edge { result.count_of(step) == steps.count_of(step.reversed()) }

  steps.map(step => step.reversed())
}
