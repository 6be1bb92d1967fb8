import random
import ./shapes
import ./testing/games { finished_work }
import ./testing/generators { random_design }
import ./testing/muddles { Deed, after_deeds }

test "a saved game comes back just as it was" (recipe: Recipe, deeds: List<(u8, Deed)>) {
  set_time_limit(120s)
  game = after_deeds(recipe, deeds)
  expect json.decode<Work>(json.encode(Work.of(game))).resume(:wide) == game
}

test "on the other bench, every tile keeps its shape and its pushes" (
  figure: Figure,
  deeds: List<(u8, Deed)>,
) {
  set_time_limit(120s)
  game = after_deeds(Recipe { figure, level: :potter, seed: 1 }, deeds)
  moved = Work.of(game).resume(:tall)
  expect moved.tiles().map(shapes.footprint) == game.tiles().map(shapes.footprint)
  expect moved.pushes_left() == game.pushes_left()
  expect moved.tiles().all(tile => Bench.tall.way_back_on(tile) == Point {})
}

test "whatever has been saved, it comes back as a game on the bench" (work: Work) {
  set_time_limit(120s)
  game = work.resume(:wide)
  expect game.pushes_left() >= 0
  expect game.tiles().all(tile => Bench.wide.way_back_on(tile) == Point {})
}

test "starting a figure again doesn't take its picture out of the gallery" {
  var notebook = Notebook {}
  notebook.keep(finished_work(:fox, :potter), notebook.work_on(:fox, :potter), true)
  notebook.keep(finished_work(:fox, :apprentice), notebook.work_on(:fox, :apprentice), true)
  restarted = Work { recipe: Recipe { figure: :fox, level: :potter, seed: 9 } }
  notebook.keep(restarted, finished_work(:fox, :potter), false)
  expect notebook.work_on(:fox, :potter) == restarted and notebook.latest.size == 2
  expect notebook.best(:fox) == finished_work(:fox, :potter) and notebook.best(:cat) is none
  expect Level.all.map(level => notebook.has_finished(:fox, level)) == [true, true, false]
}

// A generated Figure is always one of the nine, since generated corners never make a design.
test "a kept figure's game comes back as it was, and keeps its shapes on the other bench" (
  luck: u32,
  level: Level,
  deeds: List<(u8, Deed)>,
) {
  set_time_limit(120s)
  var rng = random.new(luck)
  game = after_deeds(Recipe { figure: :kept(random_design(edit rng)), level, seed: luck }, deeds)
  work = json.decode<Work>(json.encode(Work.of(game)))
  expect work.resume(:wide) == game
  expect work.resume(:tall).tiles().map(shapes.footprint) == game.tiles().map(shapes.footprint)
}
