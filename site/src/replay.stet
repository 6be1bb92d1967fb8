// Plays the scramble backward for the player to watch. Their own game waits underneath.
import ./game { Game }
import ./hand
import ./solution { Frame }
import ./studio

// `frame` is the move that's being made. It's none before the first, and after the last.
pub data Scene { game: Game, frame: Frame? = none }

pub var scene: Scene? = none

pub live is_on = @scene is not none

pub const move_time = 520ms

pub action start() {
  restart if running

  hand.put_down()
  puzzle = copy studio.game.puzzle
  @scene = Scene { game: Game(puzzle) }
  await sleep(900ms)
  solved = solution.solve(puzzle)
  for frame in solved.frames {
    @scene = Scene { game: frame.game, frame }
    await sleep(move_time + if frame.move is :lean(_) { 380ms } else { 60ms })
  }

  @scene = Scene { game: solved.end }
}

pub fn stop() {
  start.stop()
  @scene = none
}

// A replay is of one puzzle on one bench.
task stop_when_puzzle_changes {
  restart on studio.recipe, studio.game.puzzle.bench

  stop()
}
