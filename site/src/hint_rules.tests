// The rules of hints, tried on many games and against the slow model. hints.tests has single cases.
import random
import ./bench { Bench }
import ./figures { Figure }
import ./game { Game, Piece }
import ./hints { next }
import ./plan { lies_on, plan_for }
import ./puzzle { Level, Puzzle, Recipe }
import ./shapes
import ./testing/games { cheapest_way, follow, follow_by_notches, follow_to_the_end, force_to }
import ./testing/generators { design_of_twins, random_design }
import ./testing/hint_model { is_spoiled, merit, ways_to_finish }
import ./testing/muddles { Deed, after_deeds, mix_up, mixed_up_game, muddle }
import ./testing/samples { bars, house, named, patchwork }
import ./tile { Push, Tile }

test "following the hints finishes any puzzle, from any muddle" (
  recipe: Recipe,
  bench: Bench,
  deeds: List<(u8, Deed)>,
) {
  set_time_limit(300s)
  var game = after_deeds(recipe, deeds, bench: bench)
  follow_to_the_end(edit game)
}

test "following the hints finishes everyone's first scrambles, with no push to waste" {
  set_time_limit(120s)
  recipe = Recipe { figure: each(figures.nine), level: each(Level.all), seed: 2 }
  var game = Game(Puzzle.deal(recipe, each(Bench.all)))
  follow_to_the_end(edit game)
  expect game.pushes_left() == recipe.level.spare_pushes
}

test "following the hints finishes the house, the bars and a full board" {
  set_time_limit(120s)
  figure = Figure.kept(named("Mine", each(house, bars, patchwork)))
  recipe = Recipe { figure, level: each(Level.all), seed: 2 }
  var game = Game(Puzzle.deal(recipe, each(Bench.all)))
  follow_to_the_end(edit game)
}

test "following the hints finishes any kept figure, from any muddle" (
  luck: u32,
  level: Level,
  bench: Bench,
) {
  set_time_limit(300s)
  var rng = random.new(luck)
  recipe = Recipe { figure: :kept(random_design(edit rng)), level, seed: luck }
  var game = Game(Puzzle.deal(recipe, bench))
  muddle(edit game, edit rng)
  follow_to_the_end(edit game)
}

test "following the hints finishes a match with no push to spare, from any muddle" (
  luck: u32,
  level: Level,
  bench: Bench,
) {
  set_time_limit(300s)
  var rng = random.new(luck)
  for figure in [figures.nine[rng.below(9)], Figure.kept(random_design(edit rng))] {
    var game = Game(Puzzle.deal(Recipe { figure, level, seed: luck, score: 0 }, bench))
    muddle(edit game, edit rng)
    follow_to_the_end(edit game)
  }
}

test "following the hints finishes twelve tiles of one area, however they've been mixed up" {
  set_time_limit(300s)
  half_squares = each(1, 2, 4, 6)
  var rng = random.new(half_squares)
  design = design_of_twins(edit rng, 12, half_squares)
  var game = Game(Puzzle.deal(Recipe { figure: :kept(design), level: :master, seed: 2 }, :wide))
  mix_up(edit game, edit rng)
  follow_to_the_end(edit game)
  expect design.parts.size == 12
}

test "following the hints a notch at a time finishes any game" (luck: u32) {
  set_time_limit(300s)
  var game = mixed_up_game(luck)
  follow_by_notches(edit game)
}

// One tile of each shape that any number of pushes can give a part.
fn every_shape_of(part: Tile) -> List<Tile> {
  var seen = Set.of([shapes.shape(part)]), tiles: List<Tile> = [part], done = 0
  while done < tiles.size {
    routes = shapes.extended(shapes.Route { tile: tiles[done] })
    tiles += routes.map(route => route.tile).filter(tile => seen.add(shapes.shape(tile)))
    done += 1
  }

  tiles
}

test "there's room for a notch of any lean, whatever shape a tile has been pushed into" {
  set_time_limit(120s)
  bench = each(Bench.all)
  for tile in each(figures.nine).tiles().flat_map(every_shape_of) {
    for route in shapes.extended(shapes.Route { tile }) {
      push = route.pushes[0]
      if push.notches.abs() > 1 { break }
      expect [tile, tile.turned(:right)].any(it => bench.way_to_room(it, :lean(push)) is not none)
    }
  }
}

// If it didn't, a hint would ask for a push to be taken back from a tile that has none.
test "the search finds a way home that's no longer than the scramble's" (recipe: Recipe) {
  set_time_limit(120s)
  for scramble in Puzzle.deal(recipe, :wide).scrambles {
    expect cheapest_way(Piece { tile: scramble.tile }, scramble.home) is some(way)
      and way.pushes <= scramble.push_count()
  }
}

fn expect_hints_leave(edit game: Game, finished: [Int], preferred: Int) {
  for _ in 0..100 {
    hint = next(game, preferred) else break
    if finished.has(hint.index) {
      // One only moves if that saves taking back a push, and no other way would.
      ways = ways_to_finish(game, false)
      expect hint.advice != :unlean and not ways_to_finish(game, true).is_empty()
      expect not ways.any(places => finished.all(it => lies_on(game.pieces[it].tile, places[it])))
      return follow_to_the_end(edit game)
    }

    follow(edit game, hint)
  }

  expect game.is_solved()
}

test "tiles that are home stay there, if the allowance covers the others from the start" (
  recipe: Recipe,
  luck: u32,
) {
  set_time_limit(300s)
  var rng = random.new(luck)
  puzzle = Puzzle.deal(recipe, :wide)
  for _ in 0..4 {
    var game = Game(puzzle), finished = List<Int>(), needed = 0
    for index, scramble in puzzle.scrambles {
      for _ in 0..rng.below(3) {
        game.play(index, :lean(Push { edge: rng.below(4), notches: rng.below(2) * 2 - 1 }))
      }

      if rng.below(3) == 0 { force_to(edit game, index, scramble.home) }
      game.keep_on_bench(index)
      is_home = lies_on(game.pieces[index].tile, scramble.home)
      if is_home { finished.push(index) }
      needed += if is_home { game.pieces[index].pushes.size } else { scramble.push_count() }
    }

    if needed > puzzle.allowance { continue }
    expect_hints_leave(edit game, finished, rng.below(game.pieces.size))
  }
}

test "one swap that costs too much doesn't undo another that costs nothing" {
  var game = Game(Puzzle.deal(Recipe { figure: :ram, level: :master, seed: 2 }, :wide))
  homes = game.puzzle.homes()
  force_to(edit game, 3, homes[8])
  force_to(edit game, 4, homes[9])
  expect lies_on(game.pieces[3].tile, homes[8]) and lies_on(game.pieces[4].tile, homes[9])
  expect game.pieces.map(piece => piece.pushes.size) == [0, 0, 0, 2, 3, 0, 0, 0, 0, 0]
  expect_hints_leave(edit game, [3], 3)
}

fn pushes_to(fresh: Game, index: Int, place: Tile) -> Int? {
  var game = copy fresh
  force_to(edit game, index, place)
  if lies_on(game.pieces[index].tile, place) { game.pushes_used() } else { none }
}

test "a swap that costs nothing is left alone, whatever other swaps have been made" {
  set_time_limit(300s)
  recipe = Recipe { figure: each(figures.nine), level: each(Level.all), seed: u32(each(1..3)) }
  fresh = Game(Puzzle.deal(recipe, :wide))
  (homes, scrambles) = (fresh.puzzle.homes(), fresh.puzzle.scrambles)
  var game = copy fresh, free = List<Int>()
  for twin, place in homes {
    index =
      homes[..twin].find_where(home => home.half_squares() == place.half_squares()) else continue
    there = pushes_to(fresh, index, place) else continue
    back = pushes_to(fresh, twin, homes[index]) else continue
    force_to(edit game, index, place)
    if there + back <= scrambles[index].push_count() + scrambles[twin].push_count() {
      free.push(index)
    }
  }

  expect_hints_leave(edit game, free, free.last() else 0)
}

test "while the pushes left can finish the parts, a hint only takes back one that spoiled a tile" (
  luck: u32,
) {
  set_time_limit(300s)
  var game = mixed_up_game(luck)
  if ways_to_finish(game, true).is_empty() { return }
  for _ in 0..100 {
    hint = next(game, Int(luck) % game.pieces.size) else break
    expect hint.advice != :unlean or is_spoiled(game, hint.index)
    follow(edit game, hint)
  }

  expect game.is_solved()
}

test "a hint keeps as many finished tiles as any way to finish does, and then as many own parts" (
  luck: u32,
) {
  set_time_limit(300s)
  game = mixed_up_game(luck)
  (ways, chosen) = (ways_to_finish(game, false), plan_for(game).map(course => course.place))
  best = ways.map(places => merit(game, places)).max() else return
  expect merit(game, chosen) >= best
  expect ways.has(chosen) or game.pieces.size.any_below(index => is_spoiled(game, index))
}
