// A game between moves. A lean or a turn can leave a tile over the edge of the bench, as the player
// sees during a drag, but the studio only keeps games in which it has been slid back on.
import ./bench { Bench }
import ./game { Game, is_recorded }
import ./notebook { Work }
import ./tile { Move }

// `work` is what the last move left. The game may be showing that on another bench, which has no
// room for some of its places.
pub type Settled { pub readonly game: Game, pub readonly work: Work }
  claim @game.is_on_bench()

pub fn Settled.new(take game: Game) -> Settled {
  proved require game.is_on_bench()
  claim identical(result.game, game)

  Settled { work: Work.of(game), game }
}

pub fn Settled.resumed(work: Work, bench: Bench) -> Settled {
  claim result.work == work

  Settled { game: work.resume(bench), work }
}

// The same game as it lies on either bench.
pub fn Settled.laid_on(self, bench: Bench) -> Settled {
  claim if bench == @game.puzzle.bench { identical(result, self) }
  claim result.work == @work

  if bench == @game.puzzle.bench { self } else { Settled.resumed(@work, bench) }
}

pub fn Settled.played(self, index: Int, move: Move) -> Settled {
  require 0 <= index < @game.pieces.size
  spec before = @game.pieces[index]
  claim identical(result.game.puzzle, @game.puzzle)
  claim every i, piece in @game.pieces { i == index or identical(result.game.pieces[i], piece) }

  // A move that's allowed is made, and any other changes nothing.
  claim if before.tile.after(move) is some(moved)
      and (if move is :lean(push) { @game.can_lean(index, push.edge) }) {
    result.game.pieces[index].tile == moved.slid(@game.puzzle.bench.way_back_on(moved))
      and is_recorded(before, move, result.game.pieces[index])
  } else {
    result.game == @game
  }

  var game = @game
  game.play(index, move)
  game.keep_on_bench(index)
  Settled(game)
}

pub fn Settled.unleaned(self, index: Int) -> Settled {
  require 0 <= index < @game.pieces.size
  spec pushes = @game.pieces[index].pushes
  claim identical(result.game.puzzle, @game.puzzle)
  claim every i, piece in @game.pieces { i == index or identical(result.game.pieces[i], piece) }
  claim result.game.pieces[index].pushes == pushes[..max(pushes.size - 1, 0)]

  var game = @game
  game.unlean(index)
  game.keep_on_bench(index)
  Settled(game)
}
