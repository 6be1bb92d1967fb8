part of notebook

proof fn first_pushes_can_be_made(dealt: Tile, pushes: [Push], count: Int) {
  require can_be_pushed(dealt, pushes) and 0 <= count <= pushes.size
  claim can_be_pushed(dealt, pushes[..count])

  if count < pushes.size {
    first_pushes_can_be_made(dealt, pushes[..pushes.size - 1], count)
  }
}

proof fn next_push_can_be_made(dealt: Tile, pushes: [Push], done: Int) {
  require can_be_pushed(dealt, pushes) and 0 <= done < pushes.size

  spec push = pushes[done]
  claim push.edge < dealt.corners.size and push.notches != 0
  claim pushes[..done].last()?.edge != push.edge
  claim game.pushed(dealt, pushes[..done]).leaned(push.edge, push.notches).is_within_span()

  first_pushes_can_be_made(dealt, pushes, done + 1)
}

// A piece's form follows from its pushes and turns, and then one corner fixes the others.
proof fn restored_piece_is_same(dealt: Tile, saved: Piece, back: Piece, bench: Bench) {
  require game.is_made_from(dealt, saved)
    and game.is_made_from(dealt, back)
    and bench.holds(saved.tile)
  require back.pushes == saved.pushes and back.turns == saved.turns
  require if bench.has_room_at(back.tile, saved.tile.corners[0]) {
    back.tile.corners[0] == saved.tile.corners[0]
  }

  claim back == saved
}

proof fn restored_pieces_are_same(saved: Game, placements: [Placement], back: Game) {
  require saved.is_on_bench() and identical(back.puzzle, saved.puzzle)
  require placements == saved.pieces.map(placement_of)
  require if could_be_played(placements, back.puzzle) {
    every i, placement in placements { is_restored(back.pieces[i], placement, back.puzzle.bench) }
  }

  claim back.pieces == saved.pieces

  // What was played once can be played again.
  prove pushes_in(placements) == spent(saved.pieces) and could_be_played(placements, back.puzzle)

  // So every piece is restored.
  prove every i, piece in saved.pieces { back.pieces[i] == piece } by {
    restored_piece_is_same(saved.puzzle.scrambles[i].tile, piece, back.pieces[i], back.puzzle.bench)
  }
}
