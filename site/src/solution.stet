// Solves a puzzle by playing its scramble backward, under the same rules as a player.
import ./game { Game, is_recorded, spent }
import ./puzzle { Puzzle }
import ./tile { Move }

// A move of the solution, and the game once it has been made.
pub data Frame { index: Int, move: Move, game: Game }

pub data Solution { frames: List<Frame>, end: Game }

// The frame's game is the one before it, once that move has been made and nothing else.
spec fn follows(before: Game, frame: Frame) -> Bool {
  Frame { index, move, game } = frame
  identical(game.puzzle, before.puzzle)
    and 0 <= index < before.pieces.size
    and before.pieces[index].tile.after(move) == game.pieces[index].tile
    and is_recorded(before.pieces[index], move, game.pieces[index])
    and every i, piece in before.pieces { i == index or identical(game.pieces[i], piece) }
}

// The frames lead from the start to the end, a move at a time.
spec fn leads(start: Game, frames: [Frame], end: Game) -> Bool {
  identical(end, frames.last()?.game else start) and every i, frame in frames {
    follows(if i == 0 { start } else { frames[i - 1].game }, frame)
  }
}

pub fn solve(puzzle: Puzzle) -> Solution {
  // No move is refused, for want of a push or otherwise, so every tile gets home.
  claim result.end.pieces.size == puzzle.scrambles.size
  claim every i, scramble in puzzle.scrambles { result.end.pieces[i].tile == scramble.home }
  claim every frame in result.frames {
    frame.game.puzzle.bench == puzzle.bench and frame.game.is_on_bench()
  }

  claim result.end.is_filled()
  claim leads(Game(puzzle), result.frames, result.end)

  var game = Game(puzzle), frames = List<Frame>()
  spec start = game
  for index in 0..puzzle.scrambles.size {
    invariant identical(game.puzzle, puzzle) and leads(start, frames, game)
    invariant every i, scramble in puzzle.scrambles {
      game.pieces[i].tile == if i < index { scramble.home } else { scramble.tile }
    }

    invariant spent(game.pieces) <= puzzle.scrambles[..index].sum(scramble => scramble.push_count())

    spec before = game
    added = bring_home(edit game, index)
    proof frames_join(start, frames, before, added, game)
    frames.append(added)
  }

  Solution { frames, end: game }
}

fn bring_home(edit game: Game, index: Int) -> List<Frame> {
  require 0 <= index < game.pieces.size
  spec scramble = old game.puzzle.scrambles[index]
  proved require game.pieces[index].tile == game.puzzle.scrambles[index].tile
  proved require spent(game.pieces) + game.puzzle.scrambles[index].push_count()
    <= game.puzzle.allowance
  proved require game.is_on_bench()
  claim every frame in result {
    frame.game.puzzle.bench == game.puzzle.bench and frame.game.is_on_bench()
  }

  claim leads(old game, result, game)
  claim identical(game.puzzle, old game.puzzle)
  claim game.pieces[index].tile == scramble.home
  claim every i, piece in old game.pieces { i == index or game.pieces[i].tile == piece.tile }
  claim spent(game.pieces) <= spent(old game.pieces) + scramble.push_count()

  var frames = List<Frame>()
  way_back = copy game.puzzle.scrambles[index].way_back
  for done, step in way_back {
    invariant leads(old game, frames, game)
    invariant game.pieces[index].tile
      == if done == way_back.size { scramble.home } else { way_back[done].from }
    invariant spent(game.pieces)
      <= spent(old game.pieces) + way_back[..done].count(it => it.move is :lean(_))

    prove way_back.count(it => it.move is :lean(_))
      >= way_back[..done + 1].count(it => it.move is :lean(_))
    game.play(index, step.move)
    frames.push(Frame { index, move: step.move, game })
  }

  frames
}

proof fn frames_join(start: Game, first: [Frame], middle: Game, second: [Frame], end: Game) {
  require leads(start, first, middle) and leads(middle, second, end)
  claim leads(start, first + second, end)
}
