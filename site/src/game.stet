// A puzzle in play: where the tiles are, and the pushes that have been spent on them.
import ./cover
import ./form { Form }
import ./puzzle { Puzzle }
import ./tile { Move, Push, Tile, exact_area }

part proofs/game

// `pushes` are those that have shaped the tile since it was dealt, and `turns` is how many quarters
// it has been turned to the right.
pub data Piece { tile: Tile, pushes: List<Push> = [], turns: Int = 0 }

pub type Game { pub readonly puzzle: Puzzle, pub readonly pieces: List<Piece> }
  claim @pieces.size == @puzzle.scrambles.size
  // Whatever is done to a tile, it has the area that it started with.
  claim every i, piece in @pieces {
    exact_area(piece.tile) == exact_area(@puzzle.scrambles[i].tile)
  }
  // Each tile has the shape that its pushes and turns give it, so no lean goes uncounted.
  claim every i, piece in @pieces { is_made_from(@puzzle.scrambles[i].tile, piece) }
  // Nobody ever spends more than the allowance.
  claim spent(@pieces) <= @puzzle.allowance

pub spec fn spent(pieces: [Piece]) -> Int { pieces.sum(piece => piece.pushes.size) }

pub spec fn is_made_from(dealt: Tile, piece: Piece) -> Bool {
  piece.tile.corners.size == dealt.corners.size
    and 0 <= piece.turns < 4
    and can_be_pushed(dealt, piece.pushes)
    and piece.tile.form() == pushed(dealt, piece.pushes).turned(piece.turns)
}

pub spec fn pushed(dealt: Tile, pushes: [Push]) -> Form {
  last = pushes.last() else return dealt.form()
  pushed(dealt, pushes[..pushes.size - 1]).leaned(last.edge, last.notches)
}

// The tile can take each push in its turn. None is counted that has no notches, or that's on the
// same edge as the one before.
pub spec fn can_be_pushed(dealt: Tile, pushes: [Push]) -> Bool {
  last = pushes.last() else return true
  earlier = pushes[..pushes.size - 1]
  can_be_pushed(dealt, earlier)
    and last.edge < dealt.corners.size
    and last.notches != 0
    and earlier.last()?.edge != last.edge
    and pushed(dealt, pushes).is_within_span()
}

pub spec fn Game.is_on_bench(self) -> Bool {
  every piece in @pieces { @puzzle.bench.holds(piece.tile) }
}

pub fn Game.new(take puzzle: Puzzle) -> Game {
  claim identical(result.puzzle, puzzle) and result.is_on_bench()
  claim every i, scramble in puzzle.scrambles { result.pieces[i] == Piece { tile: scramble.tile } }

  pieces = puzzle.scrambles.map(scramble => Piece { tile: scramble.tile })
  Game { puzzle, pieces }
}

pub fn Game.tiles(self) -> List<Tile> { @pieces.map(piece => piece.tile) }

pub fn Game.pushes_used(self) -> Int {
  claim result == spent(@pieces)

  @pieces.sum(piece => piece.pushes.size)
}

pub fn Game.pushes_left(self) -> Int {
  claim result == @puzzle.allowance - spent(@pieces) and result >= 0

  @puzzle.allowance - @pushes_used()
}

pub fn Game.is_solved(self) -> Bool {
  claim result == @is_filled()

  cover.fills(@tiles(), @puzzle.homes())
}

// The tiles cover the figure with no gap or overlap, however they're arranged.
pub spec fn Game.is_filled(self) -> Bool {
  cover.is_same_cover(
    @pieces.map(piece => piece.tile),
    @puzzle.scrambles.map(scramble => scramble.home),
  )
}

// Leaning a tile further on the edge that it last leaned on is still the same push, so it's free.
pub fn Game.can_lean(self, index: Int, edge: Int) -> Bool {
  require 0 <= index < @pieces.size
  claim result == (spent(@pieces) < @puzzle.allowance or @pieces[index].pushes.last()?.edge == edge)

  @pushes_left() > 0 or @pieces[index].pushes.last()?.edge == edge
}

// Returns false, and changes nothing, if the move isn't allowed.
pub fn Game.play(edit self, index: Int, move: Move) -> ignorable Bool {
  require 0 <= index < @pieces.size
  claim if result {
    @pieces[index].tile == old @pieces[index].tile.after(move)
  } else {
    identical(self, old self)
  }

  claim if result { is_recorded(old @pieces[index], move, @pieces[index]) }
  claim identical(@puzzle, old @puzzle)
  claim every i, piece in old @pieces { i == index or identical(@pieces[i], piece) }
  claim spent(@pieces)
    == spent(old @pieces) + if result { cost(move, old @pieces[index].pushes) } else { 0 }

  // A move that the tile can make is refused only if it's a lean on a new edge, and the allowance
  // is spent.
  claim if old @pieces[index].tile.after(move) is not none and not result {
    move is :lean(push)
      and @pieces[index].pushes.last()?.edge != push.edge
      and spent(@pieces) == @puzzle.allowance
  }

  if move is :lean(push) and not @can_lean(index, push.edge) { return false }
  spec before = @pieces[index]
  edit piece = @pieces[index]
  piece.tile = piece.tile.after(move) else return false
  if move is :lean(push) { add_push(edit piece.pushes, push) }
  if move is :turn(turn) {
    piece.turns = (piece.turns + if turn == :right { 1 } else { 3 }) % 4
  }

  proof record_stays_true(@puzzle.scrambles[index].tile, before, move, piece)
  true
}

// A lean on a new edge costs one push, and one that takes the tile's last push right back returns
// it. Every other move is free.
spec fn cost(move: Move, pushes: [Push]) -> Int {
  match move {
    :lean(push) if push.notches != 0 and pushes.last()?.edge != push.edge => 1
    :lean(push) if cancels(push, pushes) => -1
    else => 0
  }
}

spec fn cancels(push: Push, pushes: [Push]) -> Bool {
  pushes.last() is some(last) and last.edge == push.edge and last.notches == -push.notches
}

// What a move does to a piece's pushes and turns.
pub spec fn is_recorded(before: Piece, move: Move, after: Piece) -> Bool {
  match move {
    :lean(push) => is_added(before.pushes, push, after.pushes) and after.turns == before.turns
    :turn(turn) =>
      after.pushes == before.pushes and after.turns == (before.turns + turn.quarters()) % 4
    :slide(_) => after.pushes == before.pushes and after.turns == before.turns
  }
}

spec fn is_added(before: [Push], push: Push, after: [Push]) -> Bool {
  if before.last() is some(last) and last.edge == push.edge {
    earlier = before[..before.size - 1]
    if cancels(push, before) { return after == earlier }
    return after.size == before.size
      and after[..earlier.size] == earlier
      and after[earlier.size].edge == push.edge
      and after[earlier.size].notches == last.notches + push.notches
  }

  if push.notches == 0 { after == before } else { after == before + [push] }
}

// Two pushes in a row on one edge are counted as one, or as none if they cancel.
fn add_push(edit pushes: List<Push>, push: Push) {
  claim is_added(old pushes, push, pushes)

  var notches: Int = push.notches
  if pushes.last() is some(last) and last.edge == push.edge {
    notches += last.notches
    pushes.pop()
  }

  if notches != 0 { pushes.push(Push { edge: push.edge, notches }) }
}

// Reverses a tile's last push, which goes back into the allowance.
pub fn Game.unlean(edit self, index: Int) {
  require 0 <= index < @pieces.size

  // It's never refused, even with no pushes left. So by Game's claims, the tile gets back the shape
  // that it had before that push.
  spec pushes = old @pieces[index].pushes
  claim if pushes.is_empty() {
    identical(self, old self)
  } else {
    @pieces[index].pushes == pushes[..pushes.size - 1] and spent(@pieces) == spent(old @pieces) - 1
  }

  claim @pieces[index].turns == old @pieces[index].turns
  claim identical(@puzzle, old @puzzle)
  claim every i, piece in old @pieces { i == index or identical(@pieces[i], piece) }

  last = @pieces[index].pushes.last() else return
  proof last_push_can_be_reversed(@puzzle.scrambles[index].tile, @pieces[index])
  @play(index, :lean(last.reversed()))
}

pub fn Game.keep_on_bench(edit self, index: Int) {
  require 0 <= index < @pieces.size
  spec before = old @pieces[index]
  claim @puzzle.bench.holds(@pieces[index].tile)
  claim if @puzzle.bench.holds(before.tile) { self == old self }

  // It's only a slide, and only of that tile.
  claim @pieces[index].tile == before.tile.slid(@puzzle.bench.way_back_on(before.tile))
  claim spent(@pieces) == spent(old @pieces)
  claim @pieces[index].pushes == before.pushes and @pieces[index].turns == before.turns
  claim identical(@puzzle, old @puzzle)
  claim every i, piece in old @pieces { i == index or identical(@pieces[i], piece) }

  @play(index, :slide(@puzzle.bench.way_back_on(@pieces[index].tile)))
}
