// A game between moves. A lean or a turn can leave a tile over the edge of the bench, as the player
// sees during a drag, but the studio only keeps games in which it has been slid back on.
import ./game { Game }
import ./tile { Move }

pub type Settled { pub readonly game: Game }
  claim @game.is_on_bench()

pub fn Settled.new(take game: Game) -> Settled {
  proved require game.is_on_bench()
  claim identical(result.game, game)

  Settled { game }
}

pub fn Settled.played(self, index: Int, move: Move) -> Settled {
  require 0 <= index < @game.pieces.size

  var game = @game
  game.play(index, move)
  game.keep_on_bench(index)
  Settled { game }
}

pub fn Settled.unleaned(self, index: Int) -> Settled {
  require 0 <= index < @game.pieces.size

  var game = @game
  game.unlean(index)
  game.keep_on_bench(index)
  Settled { game }
}
