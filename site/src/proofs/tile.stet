part of tile

// Every three corners enclose what they did before. So the area is the same, and so is the way that
// the outline bends at each corner.
spec fn has_same_sweeps(a: [Point], b: [Point]) -> Bool {
  (a.size == 3 or a.size == 4)
    and b.size == a.size
    and exact_sweep(b[0], b[1], b[2]) == exact_sweep(a[0], a[1], a[2])
    and if a.size == 4 {
      exact_sweep(b[1], b[2], b[3]) == exact_sweep(a[1], a[2], a[3])
        and exact_sweep(b[2], b[3], b[0]) == exact_sweep(a[2], a[3], a[0])
        and exact_sweep(b[3], b[0], b[1]) == exact_sweep(a[3], a[0], a[1])
    }
}

// A shear moves each point by `slide` for every `thickness` that it's above the held edge.
spec data Shear { held: Edge, slide: Point, thickness: Int }

spec fn runs_along_edge(shear: Shear) -> Bool {
  shear.thickness > 0
    and shear.slide.x * (shear.held.to.y - shear.held.from.y)
      == shear.slide.y * (shear.held.to.x - shear.held.from.x)
}

// The shear takes p, which is on this layer, to q.
spec fn moves(shear: Shear, p: Point, layer: Int, q: Point) -> Bool {
  layer * shear.thickness == exact_sweep(shear.held.from, shear.held.to, p)
    and q.x == p.x + shear.slide.x * layer
    and q.y == p.y + shear.slide.y * layer
}

proof fn shear_keeps_shape(shear: Shear, p: [Point], layers: [Int], q: [Point]) {
  require (p.size == 3 or p.size == 4) and layers.size == p.size and q.size == p.size
  require runs_along_edge(shear)
  require every i in 0..p.size { moves(shear, p[i], layers[i], q[i]) }
  claim has_same_sweeps(p, q)
  claim is_leaned_on(shear.held, p, q)

  shear_keeps_sweep(shear, p[0], p[1], p[2], layers[0], layers[1], layers[2], q[0], q[1], q[2])
  if p.size == 4 {
    shear_keeps_sweep(shear, p[1], p[2], p[3], layers[1], layers[2], layers[3], q[1], q[2], q[3])
    shear_keeps_sweep(shear, p[2], p[3], p[0], layers[2], layers[3], layers[0], q[2], q[3], q[0])
    shear_keeps_sweep(shear, p[3], p[0], p[1], layers[3], layers[0], layers[1], q[3], q[0], q[1])
  }
}

proof fn shear_keeps_sweep(
  shear: Shear,
  a: Point,
  b: Point,
  c: Point,
  layer_a: Int,
  layer_b: Int,
  layer_c: Int,
  new_a: Point,
  new_b: Point,
  new_c: Point,
) {
  require runs_along_edge(shear)
  require moves(shear, a, layer_a, new_a)
  require moves(shear, b, layer_b, new_b)
  require moves(shear, c, layer_c, new_c)
  claim exact_sweep(new_a, new_b, new_c) == exact_sweep(a, b, c)

  spec (s, rise_b, rise_c) = (shear.slide, layer_b - layer_a, layer_c - layer_a)
  spec across_b = s.x * (b.y - a.y) - s.y * (b.x - a.x)
  spec across_c = s.x * (c.y - a.y) - s.y * (c.x - a.x)

  // The shear adds two terms to the sweep.
  prove exact_sweep(new_a, new_b, new_c)
    == exact_sweep(a, b, c) + rise_b * across_c - rise_c * across_b

  spec (run, drop) = (shear.held.to.x - shear.held.from.x, shear.held.to.y - shear.held.from.y)
  spec height_b = run * (b.y - a.y) - drop * (b.x - a.x)
  spec height_c = run * (c.y - a.y) - drop * (c.x - a.x)

  // Each rise is a height above the held edge, in cards.
  prove height_b == rise_b * shear.thickness and height_c == rise_c * shear.thickness

  // So the terms differ by a multiple of how far the slide crosses that edge.
  prove height_b * across_c - height_c * across_b == (run * s.y - drop * s.x) * exact_sweep(a, b, c)

  // The slide is parallel to the edge, so they cancel.
  prove height_b * across_c == height_c * across_b
  cancel_factor(shear.thickness, rise_b, across_c, rise_c, across_b)
}

proof fn cancel_factor(factor: Int, a: Int, b: Int, c: Int, d: Int) {
  require factor > 0 and (a * factor) * b == (c * factor) * d
  claim a * b == c * d
}

proof fn turn_keeps_shape(pivot: Point, turn: Turn, p: [Point], q: [Point]) {
  require (p.size == 3 or p.size == 4) and q.size == p.size
  require every i in 0..p.size { orbits(pivot, turn, p[i], q[i]) }
  claim has_same_sweeps(p, q)
}

proof fn lean_is_undone(tile: Tile, push: Push, leaned: Tile) {
  require tile.leaned(push) returns _ and tile.leaned(push) == leaned
  claim if leaned.leaned(push.reversed()) returns back { back == tile }

  spec held = tile.edge(push.edge)
  prove leaned.edge(push.edge) == held
  prove if tile.heights(held) returns before and leaned.heights(held) returns after {
    identical(before, after)
  }

  prove if tile.layers(held) returns before and leaned.layers(held) returns after {
    identical(before, after)
  }
}

proof fn turn_is_undone(tile: Tile, turn: Turn, turned: Tile) {
  require tile.turned(turn) returns _ and tile.turned(turn) == turned
  claim if turned.turned(turn.reversed()) returns back { back == tile }

  spec (p, q) = (tile.corners, turned.corners)
  prove every i in 0..p.size { orbits(tile.pivot(), turn, p[i], q[i]) }
  prove if turned.pivot() returns pivot { pivot == tile.pivot() }
}

// The code works a lean out from the corners, and a Form from its sides.
proof fn shear_is_lean(tile: Tile, push: Push, shear: Shear, layers: [Int], q: [Point]) {
  spec p = tile.corners

  require push.edge < p.size and layers.size == p.size and q.size == p.size
  require shear.held.from == p[push.edge]
    and shear.held.to == p[if push.edge + 1 == p.size { 0 } else { push.edge + 1 }]
  require has_whole_notches(shear, push.notches, p)
  require every i in 0..p.size { moves(shear, p[i], layers[i], q[i]) }

  claim Form.of(q) == tile.form().leaned(push.edge, push.notches)

  spec (edge, fourth) = (push.edge, if p.size == 3 { 0 } else { 3 })
  if edge == 0 {
    shear_is_lean_on_first(shear, push.notches, p, layers, q, 0, 1, 2, fourth)
  }

  if edge == 1 {
    shear_is_lean_on_first(shear, push.notches, p, layers, q, 1, 2, fourth, 0)
  }

  if edge == 2 {
    shear_is_lean_on_first(shear, push.notches, p, layers, q, 2, fourth, 0, 1)
  }

  if edge == 3 {
    shear_is_lean_on_first(shear, push.notches, p, layers, q, 3, 0, 1, 2)
  }
}

// a, b, c and d are the corners' numbers, from the start of the held edge.
proof fn shear_is_lean_on_first(
  shear: Shear,
  notches: Int,
  p: [Point],
  layers: [Int],
  q: [Point],
  a: Size,
  b: Size,
  c: Size,
  d: Size,
) {
  require layers.size == p.size and q.size == p.size and max(max(a, b), max(c, d)) < p.size
  require every i in 0..p.size { i == a or i == b or i == c or i == d }
  require shear.held.from == p[a] and shear.held.to == p[b]
  require is_within_span(p)
  require exact_sweep(p[a], p[b], p[c]) > 0 or exact_sweep(p[a], p[b], p[d]) > 0
  require has_whole_notches(shear, notches, p)
  require every i in 0..p.size { moves(shear, p[i], layers[i], q[i]) }
  claim Form.through(q[a], q[b], q[c], q[d])
    == Form.through(p[a], p[b], p[c], p[d]).leaned_on_first(notches)

  spec heights = Form.through(p[a], p[b], p[c], p[d]).heights()
  form.heights_are_sweeps(p[a], p[b], p[c], p[d])
  prove layers[a] == 0 and layers[b] == 0

  // The heights are small enough for the code's own numbers, so its divisor is their greatest.
  spec limit = 2 * max_span * max_span
  prove -limit <= heights.x <= limit and -limit <= heights.y <= limit by {
    form.cross_is_small(way(p[a], p[b]), way(p[a], p[c]))
    form.cross_is_small(way(p[a], p[b]), way(p[a], p[d]))
  }

  exact.is_in_lowest_terms(heights, shear.thickness, Vector { x: layers[c], y: layers[d] })
}

// The slide is so many strides along the held edge, and the cards are as thick as they can be.
spec fn has_whole_notches(shear: Shear, notches: Int, corners: [Point]) -> Bool {
  Edge { from, to } = shear.held
  Vector { x: shear.slide.x, y: shear.slide.y } == way(from, to).lowest_terms().times(notches)
    and shear.thickness > 0
    and every divisor: Int {
      if divisor > 0 and every corner in corners { exact_sweep(from, to, corner) % divisor == 0 } {
        shear.thickness % divisor == 0
      }
    }
}

// A tile's corners, going round and round. A triangle's first corner is its fourth too.
spec fn corner_at(tile: Tile, number: Int) -> Point {
  require 0 <= number < 8

  index = if number < 4 { number } else { number - 4 }
  tile.corners[if index < tile.corners.size { index } else { 0 }]
}

pub proof fn form_from_edge(tile: Tile, edge: Size) {
  require edge < tile.corners.size

  spec (from, to) = (corner_at(tile, edge), corner_at(tile, edge + 1))
  spec seen = tile.form().starting_at(edge)
  spec (near, far) = (corner_at(tile, edge + 2), corner_at(tile, edge + 3))
  claim seen.is_closed() and seen.a == way(from, to) and seen.area() == exact_area(tile)
  claim seen.heights() == Vector { x: exact_sweep(from, to, near), y: exact_sweep(from, to, far) }
  claim not seen.heights().is_zero()

  prove seen == Form.through(from, to, near, far)
  form.heights_are_sweeps(from, to, near, far)
  form_has_area(tile)
  form.area_from_any_edge(tile.form(), edge)
}

proof fn form_has_area(tile: Tile) { claim tile.form().area() == exact_area(tile) }
