part of fit

spec fn has_parting_edge(a: Tile, b: Tile) -> Bool {
  any i in 0..a.corners.size {
    every corner in b.corners { exact_sweep(a.edge(i).from, a.edge(i).to, corner) <= 0 }
  }
}

proof fn parted_tiles_are_apart(a: Tile, b: Tile) {
  claim if has_parting_edge(a, b) { are_apart(a, b) }

  prove every i in 0..a.corners.size {
    if every corner in b.corners { exact_sweep(a.edge(i).from, a.edge(i).to, corner) <= 0 } {
      are_apart(a, b)
    }
  } by {
    prove every spot: Spot { not (is_inside(a, spot) and is_inside(b, spot)) } by {
      if is_inside(b, spot) { tile_is_beyond(a.edge(i), b, spot) }
    }
  }
}

// If a tile's corners are all beyond a line, so is every spot inside it.
proof fn tile_is_beyond(line: Edge, tile: Tile, spot: Spot) {
  require is_inside(tile, spot)
  require every corner in tile.corners { exact_sweep(line.from, line.to, corner) <= 0 }
  claim side(line.from, line.to, spot) <= 0

  spec c = tile.corners
  if c.size == 3 or side(c[2], c[0], spot) >= 0 {
    triangle_is_beyond(line, c[0], c[1], c[2], spot)
  } else {
    triangle_is_beyond(line, c[2], c[3], c[0], spot)
  }
}

proof fn triangle_is_beyond(line: Edge, a: Point, b: Point, c: Point, spot: Spot) {
  spec (ab, bc, ca) = (side(a, b, spot), side(b, c, spot), side(c, a, spot))
  spec (from, to) = (line.from, line.to)

  require exact_sweep(a, b, c) > 0 and ab >= 0 and bc >= 0 and ca >= 0
  require exact_sweep(from, to, a) <= 0
    and exact_sweep(from, to, b) <= 0
    and exact_sweep(from, to, c) <= 0

  claim side(from, to, spot) <= 0

  // The spot is a weighted average of the corners.
  prove side(from, to, spot) * exact_sweep(a, b, c)
    == bc * exact_sweep(from, to, a) + ca * exact_sweep(from, to, b) + ab * exact_sweep(from, to, c)
}
