import ./puzzle { Recipe }
import ./bench { Bench }

test "the reversed scramble fills the figure at its last move" (recipe: Recipe, bench: Bench) {
  set_time_limit(120s)
  puzzle = Puzzle.deal(recipe, bench)
  solution = solve(puzzle)
  expect solution.end.is_solved() and not Game(puzzle).is_solved()
  expect solution.end.pushes_left() == recipe.level.spare_pushes
  expect solution.frames.last()?.game == solution.end
}
