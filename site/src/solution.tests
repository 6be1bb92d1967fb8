import random
import ./bench { Bench }
import ./puzzle { Level, Recipe }
import ./testing/generators { random_design }

test "the reversed scramble fills the figure at its last move" (recipe: Recipe, bench: Bench) {
  set_time_limit(120s)
  puzzle = Puzzle.deal(recipe, bench)
  solution = solve(puzzle)
  expect solution.end.is_solved() and not Game(puzzle).is_solved()
  (used, spare) = (solution.end.pushes_used(), recipe.level.spare_pushes)
  expect solution.end.pushes_left() == match recipe.score {
    some(score) if score <= used => 0
    some(score) if score <= used + spare => score - used
    else => spare
  }

  expect solution.frames.last()?.game == solution.end
}

// Makes each move as the studio would for a player, who has to get just what was shown.
fn expect_player_can_copy(puzzle: Puzzle) {
  var game = Game(puzzle)
  for frame in solve(puzzle).frames {
    before = copy game.pieces[frame.index].tile
    expect game.play(frame.index, frame.move)
    game.keep_on_bench(frame.index)
    expect game == frame.game
    if frame.move is :lean(push) {
      expect game.pieces[frame.index].tile.edge(push.edge) == before.edge(push.edge)
    }
  }
}

test "a player can copy every move of the solution" (recipe: Recipe, bench: Bench) {
  set_time_limit(120s)
  expect_player_can_copy(Puzzle.deal(recipe, bench))
}

test "a player can copy the solution of any kept figure" (luck: u32, level: Level, bench: Bench) {
  set_time_limit(120s)
  var rng = random.new(luck)
  puzzle = Puzzle.deal(Recipe { figure: :kept(random_design(edit rng)), level, seed: luck }, bench)
  expect_player_can_copy(puzzle)
  expect solve(puzzle).end.is_solved() and not Game(puzzle).is_solved()
}
