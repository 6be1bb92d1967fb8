import ./bench { Bench }
import ./figures { Figure }
import ./grid { Point }
import ./notebook { Deed, after_deeds }
import ./puzzle { Level, Puzzle, Recipe }

// Makes the move as the studio would. What a hint marks has to be where the tile ends up, so only a
// move that has no mark may be slid back on.
fn follow(edit game: Game, hint: Hint) {
  way_home = hint.place.bounds().low.minus(game.pieces[hint.index].tile.bounds().low)
  match hint.advice {
    :unlean => {
      expect not game.pieces[hint.index].pushes.is_empty()
      game.unlean(hint.index)
      game.keep_on_bench(hint.index)
    }
    :lean(push) => expect game.play(hint.index, :lean(push))
    :turn(turn) => {
      expect game.play(hint.index, :turn(turn))
      game.keep_on_bench(hint.index)
    }
    :slide => expect game.play(hint.index, :slide(way_home))
  }

  expect [hint.place, game.pieces[hint.index].tile].all(tile => game.puzzle.bench.holds(tile))
}

fn follow_to_the_end(edit game: Game) {
  for _ in 0..100 { follow(edit game, next(game, none) else break) }
  expect game.is_solved()
}

test "following the hints finishes any puzzle, from any muddle" (
  recipe: Recipe,
  bench: Bench,
  deeds: List<(u8, Deed)>,
) {
  set_time_limit(300s)
  var game = after_deeds(recipe, deeds, bench: bench)
  follow_to_the_end(edit game)
}

test "following the hints finishes everyone's first scrambles, with no push to waste" {
  set_time_limit(120s)
  recipe = Recipe { figure: each(Figure.all), level: each(Level.all), seed: 2 }
  var game = Game(Puzzle.deal(recipe, each(Bench.all)))
  follow_to_the_end(edit game)
  expect game.pushes_left() == recipe.level.spare_pushes
}

fn ram(level: Level) -> Game {
  Game(Puzzle.deal(Recipe { figure: :ram, level, seed: 2 }, :wide))
}

test "a tile in its mirror image's place is left there" {
  var game = ram(:apprentice)
  game.play(0, :lean(Push { edge: 0, notches: -2 }))
  game.play(0, :slide(Point { x: -8, y: -9 }))
  homes = game.puzzle.homes()
  expect lies_on(game.pieces[0].tile, homes[5])
  expect next(game, 0)?.index == 1 and next(game, 5)?.place == homes[0]
  follow_to_the_end(edit game)
  expect lies_on(game.pieces[0].tile, homes[5])
}

test "a lean that hasn't gone far enough is carried on, and not taken back" {
  var game = ram(:apprentice)
  game.play(0, :lean(Push { edge: 0, notches: 1 }))
  expect next(game, 0)?.advice == :lean(Push { edge: 0, notches: 1 })
}

test "a master who has wasted a push is told to take it back, whichever tile is asked about" {
  var game = ram(:master)
  for edge in 0..3 {
    game.play(0, :lean(Push { edge, notches: if edge == 1 { -1 } else { 1 } }))
  }

  expect game.pushes_used() == 3
  expect next(game, 4) is some(Hint { index: 0, advice: :unlean, .. })
}

test "hints don't go round in circles when a tile's last push spoiled its shape" {
  recipe = Recipe { figure: :swan, level: :apprentice, seed: 23 }
  var game = after_deeds(recipe, [(5, :lean(0, 6)), (5, :lean(1, 1)), (5, :lean(0, 4))])
  follow_to_the_end(edit game)
}
