part of game

// A piece's pushes are listed as if they had all been made before its turns. That's fair, since
// leaning a turned tile comes to the same as turning the leaned one.
proof fn record_stays_true(dealt: Tile, before: Piece, move: Move, after: Piece) {
  require is_made_from(dealt, before)
  require tile.is_reshaped(before.tile, move, after.tile) and is_recorded(before, move, after)
  claim is_made_from(dealt, after)

  spec unturned = pushed(dealt, before.pushes)
  if move is :lean(push) {
    lean_under_turns(dealt, before, push)
    form.span_ignores_turns(unturned.leaned(push.edge, push.notches), before.turns)
    added_push_is_made(dealt, before.pushes, push, after.pushes)
  }

  if move is :turn(turn) { form.turns_add_up(unturned, before.turns, turn.quarters()) }
}

pub proof fn lean_under_turns(dealt: Tile, piece: Piece, push: Push) {
  require is_made_from(dealt, piece) and push.edge < dealt.corners.size
  claim piece.tile.form().leaned(push.edge, push.notches)
    == pushed(dealt, piece.pushes).leaned(push.edge, push.notches).turned(piece.turns)

  tile.form_from_edge(piece.tile, push.edge)
  form.lean_ignores_turns(pushed(dealt, piece.pushes), piece.turns, push.edge, push.notches)
}

proof fn added_push_is_made(dealt: Tile, before: [Push], push: Push, after: [Push]) {
  spec wanted = pushed(dealt, before).leaned(push.edge, push.notches)

  require can_be_pushed(dealt, before) and is_added(before, push, after)
  require push.edge < dealt.corners.size and wanted.is_within_span()

  claim pushed(dealt, after) == wanted and can_be_pushed(dealt, after)

  if before.last() is some(last) and last.edge == push.edge {
    spec earlier = pushed(dealt, before[..before.size - 1])
    form.leans_add_up(earlier, push.edge, last.notches, push.notches)
    form.no_notches_change_nothing(earlier, push.edge)
  }
}

proof fn last_push_can_be_reversed(dealt: Tile, piece: Piece) {
  require is_made_from(dealt, piece) and piece.pushes.size > 0

  spec last = piece.pushes[piece.pushes.size - 1]
  claim last.edge < piece.tile.corners.size
  claim piece.tile.form().leaned(last.edge, -last.notches).is_within_span()

  spec earlier = pushed(dealt, piece.pushes[..piece.pushes.size - 1])
  lean_under_turns(dealt, piece, last.reversed())
  form.leans_add_up(earlier, last.edge, last.notches, -last.notches)
  form.no_notches_change_nothing(earlier, last.edge)
  form.span_ignores_turns(earlier, piece.turns)
}
