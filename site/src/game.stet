// A puzzle in play: where the tiles are, and the pushes that have been spent on them.
import ./cover
import ./puzzle { Puzzle }
import ./tile { Move, Push, Tile, exact_area }

// `pushes` are those that have shaped the tile since it was dealt, and `turns` is how many quarters
// it has been turned to the right.
pub data Piece { tile: Tile, pushes: List<Push> = [], turns: Int = 0 }

pub type Game { pub readonly puzzle: Puzzle, pub readonly pieces: List<Piece> }
  claim @pieces.size == @puzzle.scrambles.size
  // Whatever is done to a tile, it has the area that it started with.
  claim every i, piece in @pieces {
    exact_area(piece.tile) == exact_area(@puzzle.scrambles[i].tile)
  }
  // Nobody ever spends more than the allowance.
  claim spent(@pieces) <= @puzzle.allowance

pub spec fn spent(pieces: [Piece]) -> Int { pieces.sum(piece => piece.pushes.size) }

pub fn Game.new(take puzzle: Puzzle) -> Game {
  pieces = puzzle.scrambles.map(scramble => Piece { tile: scramble.tile })
  Game { puzzle, pieces }
}

pub fn Game.tiles(self) -> List<Tile> { @pieces.map(piece => piece.tile) }

pub fn Game.pushes_used(self) -> Int {
  claim result == spent(@pieces)

  @pieces.sum(piece => piece.pushes.size)
}

pub fn Game.pushes_left(self) -> Int { @puzzle.allowance - @pushes_used() }

pub fn Game.is_solved(self) -> Bool { cover.fills(@tiles(), @puzzle.homes()) }

// Leaning a tile further on the edge that it last leaned on is still the same push, so it's free.
pub fn Game.can_lean(self, index: Int, edge: Int) -> Bool {
  require 0 <= index < @pieces.size

  @pushes_left() > 0 or @pieces[index].pushes.last()?.edge == edge
}

// Returns false, and changes nothing, if the move isn't allowed.
pub fn Game.play(edit self, index: Int, move: Move) -> ignorable Bool {
  require 0 <= index < @pieces.size
  claim if result {
    @pieces[index].tile == old @pieces[index].tile.after(move)
  } else {
    identical(self, old self)
  }

  claim identical(@puzzle, old @puzzle)
  claim every i, piece in old @pieces { i == index or identical(@pieces[i], piece) }

  // Only a lean costs anything, and no more than one push.
  claim spent(@pieces) <= spent(old @pieces) + if move is :lean(_) { 1 } else { 0 }

  // A lean on a new edge is never free, and a slide or a turn never wins a push back.
  claim if result
      and move is :lean(push)
      and push.notches != 0
      and old @pieces[index].pushes.last()?.edge != push.edge {
    spent(@pieces) == spent(old @pieces) + 1
  }

  claim move is :lean(_) or spent(@pieces) == spent(old @pieces)

  // A move that the tile can make is refused only if it's a lean and the allowance is spent.
  claim if old @pieces[index].tile.after(move) is not none and not result {
    move is :lean(_) and spent(@pieces) == @puzzle.allowance
  }

  if move is :lean(push) and not @can_lean(index, push.edge) { return false }
  edit piece = @pieces[index]
  piece.tile = piece.tile.after(move) else return false
  if move is :lean(push) { add_push(edit piece.pushes, push) }
  if move is :turn(turn) {
    piece.turns = (piece.turns + if turn == :right { 1 } else { 3 }) % 4
  }

  true
}

// Two pushes in a row on one edge are counted as one, or as none if they cancel.
fn add_push(edit pushes: List<Push>, push: Push) {
  var notches: Int = push.notches
  if pushes.last() is some(last) and last.edge == push.edge {
    notches += last.notches
    pushes.pop()
  }

  if notches != 0 { pushes.push(Push { edge: push.edge, notches }) }
}

// Reverses a tile's last push, which goes back into the allowance.
pub fn Game.unlean(edit self, index: Int) {
  require 0 <= index < @pieces.size

  last = @pieces[index].pushes.last() else return
  @play(index, :lean(last.reversed()))
}

pub fn Game.keep_on_bench(edit self, index: Int) {
  require 0 <= index < @pieces.size

  @play(index, :slide(@puzzle.bench.way_back_on(@pieces[index].tile)))
}
