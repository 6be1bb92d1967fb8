import random { Rng }
import ./bench { Bench }
import ./design { Design }
import ./figures { Figure }
import ./grid { Point }
import ./notebook { Deed, Placement, Work, after_deeds }
import ./puzzle { Level, Puzzle, Recipe }
import ./testing/generators { design_of_twins, random_design }
import ./testing/samples { bars, house, named, patchwork }
import ./ways { Goal, Outlook }

// Makes the move as the studio would. What a hint marks has to be where the tile ends up, so only a
// move that has no mark may be slid back on.
fn follow(edit game: Game, hint: Hint) {
  low = game.pieces[hint.index].tile.bounds().low
  match hint.advice {
    :unlean => {
      expect not game.pieces[hint.index].pushes.is_empty()
      game.unlean(hint.index)
      game.keep_on_bench(hint.index)
    }
    :slide_aside(spot) => {
      expect game.play(hint.index, :slide(spot.bounds().low.minus(low)))
      expect game.pieces[hint.index].tile == spot
    }
    :turn_aside(spot) => {
      expect game.play(hint.index, :turn(:right))
      game.keep_on_bench(hint.index)
      expect game.pieces[hint.index].tile == spot
    }
    :lean(push) => expect game.play(hint.index, :lean(push))
    :turn(turn) => {
      expect game.play(hint.index, :turn(turn))
      game.keep_on_bench(hint.index)
    }
    :slide => expect game.play(hint.index, :slide(hint.place.bounds().low.minus(low)))
  }

  expect [hint.place, game.pieces[hint.index].tile].all(tile => game.puzzle.bench.holds(tile))
}

fn follow_to_the_end(edit game: Game) {
  for _ in 0..100 { follow(edit game, next(game, none) else break) }
  expect game.is_solved()
}

test "following the hints finishes any puzzle, from any muddle" (
  recipe: Recipe,
  bench: Bench,
  deeds: List<(u8, Deed)>,
) {
  set_time_limit(300s)
  var game = after_deeds(recipe, deeds, bench: bench)
  follow_to_the_end(edit game)
}

test "following the hints finishes everyone's first scrambles, with no push to waste" {
  set_time_limit(120s)
  recipe = Recipe { figure: each(figures.nine), level: each(Level.all), seed: 2 }
  var game = Game(Puzzle.deal(recipe, each(Bench.all)))
  follow_to_the_end(edit game)
  expect game.pushes_left() == recipe.level.spare_pushes
}

fn way(piece: Piece, place: Tile) -> Way { Outlook(piece).way_to(Goal(place)) }

fn ram(level: Level) -> Game {
  Game(Puzzle.deal(Recipe { figure: :ram, level, seed: 2 }, :wide))
}

test "a tile in its mirror image's place is left there" {
  var game = ram(:apprentice)
  game.play(0, :lean(Push { edge: 0, notches: -2 }))
  game.play(0, :slide(Point { x: -8, y: -9 }))
  homes = game.puzzle.homes()
  expect lies_on(game.pieces[0].tile, homes[5])
  expect next(game, 0)?.index == 1 and next(game, 5)?.place == homes[0]
  follow_to_the_end(edit game)
  expect lies_on(game.pieces[0].tile, homes[5])
}

test "a lean that hasn't gone far enough is carried on, and not taken back" {
  var game = ram(:apprentice)
  game.play(0, :lean(Push { edge: 0, notches: 1 }))
  expect next(game, 0)?.advice == :lean(Push { edge: 0, notches: 1 })
}

test "a master who has wasted a push is told to take it back, whichever tile is asked about" {
  var game = ram(:master)
  for edge in 0..3 {
    game.play(0, :lean(Push { edge, notches: if edge == 1 { -1 } else { 1 } }))
  }

  expect game.pushes_used() == 3
  expect next(game, 4) is some(Hint { index: 0, advice: :unlean, .. })
}

test "hints don't go round in circles when a tile's last push spoiled its shape" {
  recipe = Recipe { figure: :swan, level: :apprentice, seed: 23 }
  var game = after_deeds(recipe, [(5, :lean(0, 6)), (5, :lean(1, 1)), (5, :lean(0, 4))])
  follow_to_the_end(edit game)
}

test "a lean that's too long for the bench either way round is made in two parts, for no more" {
  recipe = Recipe { figure: :swan, level: :apprentice, seed: 2 }
  var game = after_deeds(recipe, [(1, :lean(0, 1)), (1, :lean(1, 1)), (1, :lean(3, -5))])
  expect way(game.pieces[1], game.puzzle.homes()[1]).first == Push { edge: 3, notches: 9 }
  var notches = List<Int>()
  for _ in 0..8 {
    hint = next(game, 1) else break
    if hint.index != 1 { break }
    if hint.advice is :lean(push) and push.edge == 3 { notches.push(push.notches) }
    follow(edit game, hint)
  }

  expect notches.size == 2 and notches.sum() == 9 and game.pushes_used() == 4
  expect lies_on(game.pieces[1].tile, game.puzzle.homes()[1])
}

// One tile of each shape that any number of pushes can give a part.
fn every_shape_of(part: Tile) -> List<Tile> {
  var seen = Set.of([shapes.shape(part)]), tiles: List<Tile> = [part], done = 0
  while done < tiles.size {
    routes = shapes.extended(shapes.Route { tile: tiles[done] })
    tiles += routes.map(route => route.tile).filter(tile => seen.add(shapes.shape(tile)))
    done += 1
  }

  tiles
}

test "there's room for a notch of any lean, whatever shape a tile has been pushed into" {
  set_time_limit(120s)
  bench = each(Bench.all)
  for tile in each(figures.nine).tiles().flat_map(every_shape_of) {
    for route in shapes.extended(shapes.Route { tile }) {
      push = route.pushes[0]
      if push.notches.abs() > 1 { break }
      expect [tile, tile.turned(:right)].any(it => bench.way_to_room(it, :lean(push)) is not none)
    }
  }
}

// If it didn't, a hint would ask for a push to be taken back from a tile that has none.
test "the search finds a way home that's no longer than the scramble's" (recipe: Recipe) {
  set_time_limit(120s)
  for scramble in Puzzle.deal(recipe, :wide).scrambles {
    expect way(Piece { tile: scramble.tile }, scramble.home).pushes <= scramble.push_count()
  }
}

// Pushes, turns and slides a tile onto any place that it can reach.
fn lead_to(edit game: Game, index: Int, place: Tile) {
  for _ in 0..2 {
    game.play(index, :lean(way(game.pieces[index], place).first else break))
  }

  for _ in 0..3 {
    if turn_or_slide(game.pieces[index].tile, place) != :slide { game.play(index, :turn(:right)) }
  }

  game.play(index, :slide(place.bounds().low.minus(game.pieces[index].tile.bounds().low)))
}

test "a tile in another's place is moved on, if the allowance doesn't cover the swap" {
  var game = Game(Puzzle.deal(Recipe { figure: :rooster, level: :master, seed: 1 }, :wide))
  homes = game.puzzle.homes()
  lead_to(edit game, 1, homes[0])
  expect lies_on(game.pieces[1].tile, homes[0])
  expect next(game, 1)?.place == homes[1]
  follow_to_the_end(edit game)
  expect lies_on(game.pieces[0].tile, homes[0]) and lies_on(game.pieces[1].tile, homes[1])
}

test "a finished tile isn't unleaned for another tile's mistakes" {
  var game = ram(:apprentice)
  home = game.puzzle.homes()[0]

  // The brow gets home in two pushes, which leaves two of the apprentice's three spare ones.
  game.play(0, :lean(Push { edge: 0, notches: 1 }))
  game.play(0, :lean(Push { edge: 2, notches: 1 }))
  lead_to(edit game, 0, home)
  expect lies_on(game.pieces[0].tile, home) and game.pushes_used() == 2

  game.play(2, :lean(Push { edge: 0, notches: 1 }))
  game.play(2, :lean(Push { edge: 1, notches: 1 }))
  expect next(game, none) is some(Hint { index: 2, advice: :unlean, .. })
}

// Puts a tile on a place by the fewest pushes, without the hints' own search. It's left where it is
// if that takes more than three, or more than the allowance has.
fn force_to(edit game: Game, index: Int, place: Tile) {
  for depth in 0..=3 {
    routes = shapes.exactly_away(game.pieces[index].tile, depth)
    route = routes.first_where(it => shapes.shape(it.tile) == shapes.shape(place)) else continue
    if depth > game.pushes_left() { return }
    for push in route.pushes { game.play(index, :lean(push)) }
    return lead_to(edit game, index, place)
  }
}

fn expect_hints_leave(edit game: Game, finished: [Int], preferred: Int) {
  for _ in 0..100 {
    hint = next(game, preferred) else break
    if finished.has(hint.index) {
      // One only moves if that saves taking back a push, and no other way would.
      ways = ways_to_finish(game, false)
      expect hint.advice != :unlean and not ways_to_finish(game, true).is_empty()
      expect not ways.any(places => finished.all(it => lies_on(game.pieces[it].tile, places[it])))
      return follow_to_the_end(edit game)
    }

    follow(edit game, hint)
  }

  expect game.is_solved()
}

test "tiles that are home stay there, if the allowance covers the others from the start" (
  recipe: Recipe,
  luck: u32,
) {
  set_time_limit(300s)
  var rng = random.new(luck)
  puzzle = Puzzle.deal(recipe, :wide)
  for _ in 0..4 {
    var game = Game(puzzle), finished = List<Int>(), needed = 0
    for index, scramble in puzzle.scrambles {
      for _ in 0..rng.below(3) {
        game.play(index, :lean(Push { edge: rng.below(4), notches: rng.below(2) * 2 - 1 }))
      }

      if rng.below(3) == 0 { force_to(edit game, index, scramble.home) }
      game.keep_on_bench(index)
      is_home = lies_on(game.pieces[index].tile, scramble.home)
      if is_home { finished.push(index) }
      needed += if is_home { game.pieces[index].pushes.size } else { scramble.push_count() }
    }

    if needed > puzzle.allowance { continue }
    expect_hints_leave(edit game, finished, rng.below(game.pieces.size))
  }
}

test "one swap that costs too much doesn't undo another that costs nothing" {
  var game = ram(:master)
  homes = game.puzzle.homes()
  force_to(edit game, 3, homes[8])
  force_to(edit game, 4, homes[9])
  expect lies_on(game.pieces[3].tile, homes[8]) and lies_on(game.pieces[4].tile, homes[9])
  expect game.pieces.map(piece => piece.pushes.size) == [0, 0, 0, 2, 3, 0, 0, 0, 0, 0]
  expect_hints_leave(edit game, [3], 3)
}

fn pushes_to(fresh: Game, index: Int, place: Tile) -> Int? {
  var game = copy fresh
  force_to(edit game, index, place)
  if lies_on(game.pieces[index].tile, place) { game.pushes_used() } else { none }
}

test "a swap that costs nothing is left alone, whatever other swaps have been made" {
  set_time_limit(300s)
  recipe = Recipe { figure: each(figures.nine), level: each(Level.all), seed: u32(each(1..3)) }
  fresh = Game(Puzzle.deal(recipe, :wide))
  (homes, scrambles) = (fresh.puzzle.homes(), fresh.puzzle.scrambles)
  var game = copy fresh, free = List<Int>()
  for twin, place in homes {
    index =
      homes[..twin].find_where(home => home.half_squares() == place.half_squares()) else continue
    there = pushes_to(fresh, index, place) else continue
    back = pushes_to(fresh, twin, homes[index]) else continue
    force_to(edit game, index, place)
    if there + back <= scrambles[index].push_count() + scrambles[twin].push_count() {
      free.push(index)
    }
  }

  expect_hints_leave(edit game, free, free.last() else 0)
}

// The master's first scramble, finished with two tiles in each other's places.
pub fn won_by_swap(figure: Figure, index: Int, twin: Int) -> Game {
  var game = Game(Puzzle.deal(Recipe { figure, level: :master, seed: 2 }, :wide))
  var places = game.puzzle.homes()
  places.swap(index, twin)
  for at, place in places { force_to(edit game, at, place) }
  game
}

test "a swap can win in fewer pushes than a scramble takes, and the hints still finish its match" {
  (figure, index, twin, score) = each((Figure.rooster, 0, 1, 13), (Figure.cat, 3, 6, 15))
  won = won_by_swap(figure, index, twin)
  expect won.is_solved() and won.pushes_used() == score

  var game =
    Game(Puzzle.deal(Recipe { figure, level: :master, seed: u32(each(0..3)), score }, :wide))
  expect game.pushes_left() == score + 1
  follow_to_the_end(edit game)
}

test "following the hints finishes the house, the bars and a full board" {
  set_time_limit(120s)
  figure = Figure.kept(named("Mine", each(house, bars, patchwork)))
  recipe = Recipe { figure, level: each(Level.all), seed: 2 }
  var game = Game(Puzzle.deal(recipe, each(Bench.all)))
  follow_to_the_end(edit game)
}

test "any bar may fill any side" {
  recipe = Recipe { figure: :kept(named("Bars", bars)), level: :potter, seed: 2 }
  var game = Game(Puzzle.deal(recipe, :wide))
  (homes, shift) = (game.puzzle.homes(), each(1..4))
  for index in 0..4 { lead_to(edit game, index, homes[(index + shift) % 4]) }
  expect game.is_solved()
}

// Some tiles are pushed at random, and some are put in the place of another with the same area.
fn muddle(edit game: Game, edit rng: Rng) {
  for index, scramble in copy game.puzzle.scrambles {
    for _ in 0..rng.below(3) * rng.below(2) {
      game.play(index, :lean(Push { edge: rng.below(4), notches: rng.between(-4, 4) }))
    }

    area = scramble.home.half_squares()
    places = game.puzzle.homes().filter(home => home.half_squares() == area)
    if rng.below(2) == 0 { lead_to(edit game, index, places[rng.below(places.size)]) }
    game.keep_on_bench(index)
  }
}

test "following the hints finishes any kept figure, from any muddle" (
  luck: u32,
  level: Level,
  bench: Bench,
) {
  set_time_limit(300s)
  var rng = random.new(luck)
  recipe = Recipe { figure: :kept(random_design(edit rng)), level, seed: luck }
  var game = Game(Puzzle.deal(recipe, bench))
  muddle(edit game, edit rng)
  follow_to_the_end(edit game)
}

test "following the hints finishes a match with no push to spare, from any muddle" (
  luck: u32,
  level: Level,
  bench: Bench,
) {
  set_time_limit(300s)
  var rng = random.new(luck)
  for figure in [figures.nine[rng.below(9)], Figure.kept(random_design(edit rng))] {
    var game = Game(Puzzle.deal(Recipe { figure, level, seed: luck, score: 0 }, bench))
    muddle(edit game, edit rng)
    follow_to_the_end(edit game)
  }
}

test "a tile that has its twin's shape isn't unleaned for another tile's waste" {
  var game = Game(Puzzle.deal(Recipe { figure: :fox, level: :master, seed: 2 }, :wide))
  lead_to(edit game, 0, game.puzzle.homes()[4])
  game.play(0, :slide(Point { y: 1 }))
  for edge in 0..3 { game.play(1, :lean(Push { edge, notches: 1 })) }
  expect next(game, 0) is some(Hint { index: 1, advice: :unlean, .. })
}

test "a push that spoiled a part's shape is taken back, though there are pushes to spare" {
  var game = ram(:apprentice)
  lead_to(edit game, 0, game.puzzle.homes()[0])
  game.play(0, :lean(Push { edge: 1, notches: 1 }))
  expect game.pushes_used() == 2
  expect next(game, none) is some(Hint { index: 0, advice: :unlean, .. })
}

// A slow model of the ways to finish. For each shape that a piece can be given with two more pushes
// at most, this has the fewest that it takes. More leaning on its last edge is free. A lean that
// goes back past where that push began is only free if `may_go_back`.
fn pushes_for_shapes(piece: Piece, may_go_back: Bool) -> Map<List<Point>, Int> {
  last = piece.pushes.last()
  var pushes = Map<List<Point>, Int>()
  lean_on(edit pushes, piece.tile, last?.edge, 0, 2)
  for route in shapes.extended(shapes.Route { tile: piece.tile }) {
    (before, push) = (last else break, route.pushes[0])
    if push.edge != before.edge or push == before.reversed() { continue }
    goes_back = (before.notches + push.notches).sign() != before.notches.sign()
    lean_on(
      edit pushes,
      route.tile,
      push.edge,
      0,
      if goes_back and not may_go_back { 1 } else { 2 },
    )
  }

  pushes
}

fn lean_on(edit pushes: Map<List<Point>, Int>, tile: Tile, last_edge: Int?, spent: Int, most: Int) {
  shape = shapes.shape(tile)
  pushes[shape] = min(pushes.get(shape) else spent, spent)
  if spent == most { return }
  for route in shapes.extended(shapes.Route { tile }) {
    edge: Int = route.pushes[0].edge
    if edge != last_edge { lean_on(edit pushes, route.tile, edge, spent + 1, most) }
  }
}

// How many finished tiles stay, and how many tiles go to their own parts.
fn merit(game: Game, places: [Tile]) -> (Int, Int) {
  (tiles, homes) = (game.tiles(), game.puzzle.homes())
  indexes = List.filled_by(places.size, index => index)
  (
    indexes.count(it => tiles[it].corners.sorted() == places[it].corners.sorted()),
    indexes.count(it => places[it] == homes[it]),
  )
}

// Every way to share out the parts that the pushes left cover.
fn ways_to_finish(game: Game, may_go_back: Bool) -> List<List<Tile>> {
  var ways: List<(List<Tile>, Int)> = [([], 0)]
  for piece in game.pieces {
    costs = pushes_for_shapes(piece, may_go_back)
    ways = ways.flat_map(((places, spent)) => game.puzzle.homes().filter_map(home => {
      total = spent + (try costs.get(shapes.shape(home)))
      if places.has(home) or total > game.pushes_left() { none } else { (places + [home], total) }
    }))
  }

  ways.map(it => it.0)
}

fn is_spoiled(game: Game, index: Int) -> Bool {
  (piece, parts) = (game.pieces[index], game.puzzle.homes().map(shapes.shape))
  last = piece.pushes.last() else return false
  piece.tile.leaned(last.reversed()) is some(before)
    and parts.has(shapes.shape(before))
    and not parts.has(shapes.shape(piece.tile))
}

// The tiles set off for parts of their areas, no two for the same one. Some get there, some stop on
// the way, and some are pushed astray.
fn mix_up(edit game: Game, edit rng: Rng) {
  var free = game.puzzle.homes()
  rng.shuffle(edit free)
  for index, tile in game.tiles() {
    at = free.find_where(it => it.half_squares() == tile.half_squares()) else panic("it has a part")
    place = free.remove(at)
    if rng.below(4) > 0 { force_to(edit game, index, place) }
    match rng.below(8) {
      0 => game.unlean(index)
      1 | 2 => game.play(index, :slide(Point { y: 1 }))
      3 => for _ in 0..rng.between(1, 2) {
        game.play(index, :lean(Push { edge: rng.below(4), notches: rng.between(-2, 2) }))
      }
      else => {}
    }

    game.keep_on_bench(index)
  }
}

fn mixed_up_game(luck: u32) -> Game {
  var rng = random.new(luck)
  figure = if rng.below(3) == 0 {
    figures.nine[rng.below(9)]
  } else {
    Figure.kept(design_of_twins(edit rng, rng.between(2, 5), rng.between(4, 12)))
  }

  recipe = Recipe { figure, level: Level.all[rng.below(3)], seed: luck }
  var game = Game(Puzzle.deal(recipe, Bench.all[rng.below(2)]))
  mix_up(edit game, edit rng)
  game
}

test "while the pushes left can finish the parts, a hint only takes back one that spoiled a tile" (
  luck: u32,
) {
  set_time_limit(300s)
  var game = mixed_up_game(luck)
  if ways_to_finish(game, true).is_empty() { return }
  for _ in 0..100 {
    hint = next(game, Int(luck) % game.pieces.size) else break
    expect hint.advice != :unlean or is_spoiled(game, hint.index)
    follow(edit game, hint)
  }

  expect game.is_solved()
}

test "a hint keeps as many finished tiles as any way to finish does, and then as many own parts" (
  luck: u32,
) {
  set_time_limit(300s)
  game = mixed_up_game(luck)
  (ways, chosen) = (ways_to_finish(game, false), plan_for(game).map(course => course.place))
  best = ways.map(places => merit(game, places)).max() else return
  expect merit(game, chosen) >= best
  expect ways.has(chosen) or game.pieces.size.any_below(index => is_spoiled(game, index))
}

// With keys a lean goes a notch at a time, and the hint is worked out again after each.
fn follow_by_notches(edit game: Game) {
  var followed: Int? = none
  for _ in 0..300 {
    var hint = next(game, followed) else break
    if hint.advice is :lean(push) {
      hint.advice = :lean(Push { ..push, notches: push.notches.sign() })
    }

    follow(edit game, hint)
    followed = hint.index
  }

  expect game.is_solved()
}

test "following the hints a notch at a time finishes any game" (luck: u32) {
  set_time_limit(300s)
  var game = mixed_up_game(luck)
  follow_by_notches(edit game)
}

test "hints don't go round in circles for a lean that goes back past where its push began" {
  design = Design.from_code("042308253723467558235a896c23a8e5b95477696e73d11695a9")
    else panic("the code is damaged")
  placements: List<Placement> = [
    Placement { pushes: [], turns: 0, corner: Point { x: -5, y: 7 } },
    Placement { pushes: [Push { edge: 0, notches: -1 }], turns: 0, corner: Point { x: 5, y: 10 } },
    Placement { pushes: [Push { edge: 0, notches: -1 }], turns: 2, corner: Point { x: 3, y: 7 } },
    Placement {
      pushes: [Push { edge: 1, notches: -1 }, Push { edge: 2, notches: -2 }],
      turns: 0,
      corner: Point { x: 4, y: 6 },
    },
  ]

  recipe = Recipe { figure: :kept(design), level: :apprentice, seed: 3489381573 }
  var game = Work { recipe, placements }.resume(:wide)
  follow_by_notches(edit game)
}

test "following the hints finishes twelve tiles of one area, however they've been mixed up" {
  set_time_limit(300s)
  half_squares = each(1, 2, 4, 6)
  var rng = random.new(half_squares)
  design = design_of_twins(edit rng, 12, half_squares)
  var game = Game(Puzzle.deal(Recipe { figure: :kept(design), level: :master, seed: 2 }, :wide))
  mix_up(edit game, edit rng)
  follow_to_the_end(edit game)
  expect design.parts.size == 12
}
