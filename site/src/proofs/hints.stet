part of hints

// If no tile has anything to take back, each costs the least that it can.
proof fn thrifty_ways_are_affordable(courses: [Course], ways: [Way]) {
  require ways.size == courses.size
  require every i, course in courses { ways[i].pushes <= least_pushes(course) }
  claim ways.sum(it => it.pushes) <= courses.sum(least_pushes)
}

// Both go round clockwise, so their corners are in the same order, from some start.
proof fn same_corners_cover_alike(a: Tile, b: Tile) {
  require is_permutation(a.corners, b.corners)
  claim exact_area(a) == exact_area(b)
  claim every spot: Spot { cover.is_inside(a, spot) == cover.is_inside(b, spot) }

  spec (p, q) = (a.corners, b.corners)
  if p.size == 3 {
    prove q == [p[0], p[1], p[2]] or q == [p[1], p[2], p[0]] or q == [p[2], p[0], p[1]]
  } else {
    prove q == [p[0], p[1], p[2], p[3]]
      or q == [p[1], p[2], p[3], p[0]]
      or q == [p[2], p[3], p[0], p[1]]
      or q == [p[3], p[0], p[1], p[2]]
  }
}

proof fn tiles_in_place_fill(game: Game, places: [Tile]) {
  spec tiles = game.pieces.map(piece => piece.tile)
  spec homes = game.puzzle.scrambles.map(scramble => scramble.home)

  require is_permutation(places, homes)
  require every i, place in places { is_permutation(game.pieces[i].tile.corners, place.corners) }

  claim game.is_filled()

  prove every spot: Spot { cover.depth(tiles, spot) == cover.depth(homes, spot) } by {
    depths_match(tiles, places, spot)
    cover.depth_ignores_order(places, homes, spot)
  }
}

proof fn depths_match(tiles: [Tile], places: [Tile], spot: Spot) {
  require tiles.size == places.size
  require every i, place in places { is_permutation(tiles[i].corners, place.corners) }
  claim cover.depth(tiles, spot) == cover.depth(places, spot)

  if tiles.size > 0 {
    spec last = tiles.size - 1
    same_corners_cover_alike(tiles[last], places[last])
    depths_match(tiles[..last], places[..last], spot)
  }
}

// What one tile has yet to spend is no more than they all have.
proof fn ways_cost_more(pieces: [Piece], ways: [Way], index: Int) {
  require ways.size == pieces.size
    and every i, piece in pieces { ways[i].pushes >= piece.pushes.size }
  claim ways.sum(it => it.pushes) - game.spent(pieces)
    >= if 0 <= index < ways.size { ways[index].pushes - pieces[index].pushes.size } else { 0 }

  if ways.size > 0 {
    ways_cost_more(pieces[..ways.size - 1], ways[..ways.size - 1], index)
  }
}
