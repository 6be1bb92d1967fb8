part of hints

// Both go round clockwise, so their corners are in the same order, from some start.
proof fn same_corners_cover_alike(a: Tile, b: Tile) {
  require is_permutation(a.corners, b.corners)
  claim exact_area(a) == exact_area(b)
  claim every spot: Spot { cover.is_inside(a, spot) == cover.is_inside(b, spot) }

  spec (p, q) = (a.corners, b.corners)
  if p.size == 3 {
    prove q == [p[0], p[1], p[2]] or q == [p[1], p[2], p[0]] or q == [p[2], p[0], p[1]]
  } else {
    prove q == [p[0], p[1], p[2], p[3]]
      or q == [p[1], p[2], p[3], p[0]]
      or q == [p[2], p[3], p[0], p[1]]
      or q == [p[3], p[0], p[1], p[2]]
  }
}

proof fn tiles_in_place_fill(game: Game, places: [Tile]) {
  spec tiles = game.pieces.map(piece => piece.tile)
  spec homes = game.puzzle.scrambles.map(scramble => scramble.home)

  require is_permutation(places, homes)
  require every i, place in places { is_permutation(game.pieces[i].tile.corners, place.corners) }

  claim game.is_filled()

  prove every spot: Spot { cover.depth(tiles, spot) == cover.depth(homes, spot) } by {
    depths_match(tiles, places, spot)
    cover.depth_ignores_order(places, homes, spot)
  }
}

proof fn depths_match(tiles: [Tile], places: [Tile], spot: Spot) {
  require tiles.size == places.size
  require every i, place in places { is_permutation(tiles[i].corners, place.corners) }
  claim cover.depth(tiles, spot) == cover.depth(places, spot)

  if tiles.size > 0 {
    spec last = tiles.size - 1
    same_corners_cover_alike(tiles[last], places[last])
    depths_match(tiles[..last], places[..last], spot)
  }
}

// What one tile has yet to spend is no more than they all have.
proof fn courses_cost_more(pieces: [Piece], courses: [Course], index: Int) {
  require courses.size == pieces.size
    and every i, piece in pieces { least_pushes(courses[i]) >= piece.pushes.size }
  claim courses.sum(least_pushes) - game.spent(pieces)
    >= if 0 <= index < courses.size {
      least_pushes(courses[index]) - pieces[index].pushes.size
    } else {
      0
    }

  if courses.size > 0 {
    courses_cost_more(pieces[..courses.size - 1], courses[..courses.size - 1], index)
  }
}
