import random
import ./bench { Bench }
import ./cut { Cut }
import ./figures { Figure }
import ./fit
import ./grid { Point, points }
import ./shapes
import ./testing/generators { random_design }
import ./testing/samples { bars, house, named, patchwork, stiff_pair, tile_at }
import ./tile { Push }

fn dealt_tiles(puzzle: Puzzle) -> List<Tile> { puzzle.scrambles.map(scramble => scramble.tile) }

test "the tiles are dealt onto the bench, clear of the figure and of each other" {
  set_time_limit(120s)
  recipe = Recipe { figure: each(figures.nine), level: each(Level.all), seed: u32(each(0..8)) }
  bench = each(Bench.all)
  puzzle = Puzzle.deal(recipe, bench)
  expect puzzle.homes() == recipe.figure.tiles()
  tiles = dealt_tiles(puzzle)
  for index, tile in tiles {
    expect bench.way_back_on(tile) == Point {}
    expect not (puzzle.homes() + tiles[..index]).any(other => fit.overlap(other, tile))
  }
}

test "every tile needs a push, and the allowance has the level's spare ones on top" {
  recipe = Recipe { figure: each(figures.nine), level: each(Level.apprentice, :potter), seed: 5 }
  puzzle = Puzzle.deal(recipe, :wide)
  finished = puzzle.homes().map(shapes.shape)
  expect not dealt_tiles(puzzle).any(tile => finished.has(shapes.shape(tile)))
  expect puzzle.allowance == puzzle.scrambles.size + if recipe.level == :potter { 2 } else { 3 }
}

test "a master's tile that was pushed twice can't get home in one push" {
  puzzle = Puzzle.deal(Recipe { figure: each(figures.nine), level: :master, seed: 5 }, :wide)
  twice = puzzle.scrambles.filter(scramble => scramble.push_count() == 2)
  expect twice.size * 2 > puzzle.scrambles.size
  expect puzzle.allowance == puzzle.scrambles.size + twice.size
  for scramble in twice {
    home = shapes.shape(scramble.home)
    expect not shapes.exactly_away(scramble.tile, 1).any(route => shapes.shape(route.tile) == home)
  }
}

test "an apprentice makes the ram's brow from a plain rectangle" (seed: u32) {
  puzzle = Puzzle.deal(Recipe { figure: :ram, level: :apprentice, seed }, :wide)
  rectangle = tile_at([(0, 0), (3, 0), (3, 2), (0, 2)])
  expect shapes.shape(puzzle.scrambles[0].tile) == shapes.shape(rectangle)
}

test "the seed changes the tiles, and the bench only changes where they lie" {
  recipe = Recipe { figure: :fox, level: :potter, seed: 1 }
  footprints = dealt_tiles(Puzzle.deal(recipe, :wide)).map(shapes.footprint)
  expect dealt_tiles(Puzzle.deal(recipe, :tall)).map(shapes.footprint) == footprints
  other = Puzzle.deal(Recipe { ..recipe, seed: 2 }, :wide)
  expect dealt_tiles(other).map(shapes.footprint) != footprints
}

test "a match has its seed's tiles, and allows its score as long as that covers the scramble" {
  recipe = Recipe { figure: :ram, level: :apprentice, seed: 5 }
  (score, allowance) = each((10, 10), (11, 11), (12, 12), (13, 13), (9, 10), (0, 10))
  puzzle = Puzzle.deal(Recipe { ..recipe, score }, :wide)
  expect puzzle.allowance == allowance and puzzle.scrambles == Puzzle.deal(recipe, :wide).scrambles
}

test "a score that no win could have doesn't get round the level's allowance" {
  (score, allowance) = each((14, 13), (Int.max_value(), 13), (-1, 10))
  recipe = Recipe { figure: :ram, level: :apprentice, seed: 5, score }
  expect Puzzle.deal(recipe, :wide).allowance == allowance
}

// If it did, a win's score could be more than its match is allowed.
test "neither the seed nor the bench changes how many pushes a scramble takes" (
  luck: u32,
  level: Level,
  seed: u32,
) {
  set_time_limit(120s)
  var rng = random.new(luck)
  for figure in [figures.nine[rng.below(9)], Figure.kept(random_design(edit rng))] {
    expect push_counts(Puzzle.deal(Recipe { figure, level, seed }, :wide))
      == push_counts(Puzzle.deal(Recipe { figure, level, seed: luck }, :tall))
  }
}

// Every corner of every tile, and the allowance, boiled down to one number.
fn fingerprint(figure: Figure) -> Int {
  var numbers = List<Int>()
  for level in Level.all {
    for seed in 0..4 {
      for bench in Bench.all {
        puzzle = Puzzle.deal(Recipe { figure, level, seed: u32(seed) }, bench)
        numbers.push(puzzle.allowance)
        for tile in dealt_tiles(puzzle) {
          numbers += tile.corners.flat_map(corner => [corner.x, corner.y])
        }
      }
    }
  }

  var total = 0
  for number in numbers { total = (total * 101 + number).floor_mod(1_000_003) }
  total
}

// Saved work is replayed from its seed, so a seed that dealt other tiles would garble it.
test "a seed deals what it always has" {
  set_time_limit(120s)
  expect figures.nine.map(fingerprint)
    == [321391, 28250, 537736, 680727, 627884, 493033, 741605, 358365, 779201]
}

fn deal_cut(cut: Cut, level: Level, bench: Bench = :wide, seed: u32 = 2) -> Puzzle {
  Puzzle.deal(Recipe { figure: :kept(named("Mine", cut)), level, seed }, bench)
}

fn push_counts(puzzle: Puzzle) -> List<Int> { puzzle.scrambles.map(it => it.push_count()) }

test "a kept figure has the same spare pushes as the nine" (seed: u32) {
  set_time_limit(120s)
  expect push_counts(deal_cut(house, :apprentice, seed: seed)) == [1, 1, 1]
  expect deal_cut(house, :apprentice, seed: seed).allowance == 6
  expect deal_cut(house, :potter, seed: seed).allowance == 5
  expect 3 <= deal_cut(house, :master, seed: seed).allowance <= 6
  expect deal_cut(bars, :potter, seed: seed).allowance == 6
  expect deal_cut(patchwork, :apprentice, seed: seed).allowance == 15
}

test "a tile that's only turned adds nothing to the allowance" {
  var cut = stiff_pair
  cut.add(:green, points([(0, 10), (2, 10), (0, 12)]))
  expect deal_cut(cut, :apprentice).allowance == 4 and deal_cut(cut, :potter).allowance == 3
  expect push_counts(deal_cut(cut, :potter)) == [0, 0, 1]
  expect push_counts(deal_cut(cut, :master))[..2] == [0, 0]
}

// Tries every push there is, without the scramble's own search.
fn has_new_shape(tile: Tile, finished: [List<Point>]) -> Bool {
  tile.corners.size.any_below(edge => 49.any_below(i => {
    leaned = tile.leaned(Push { edge, notches: i - 24 }) else return false
    is_nine_by_six(leaned) and not finished.has(shapes.shape(leaned))
  }))
}

fn is_nine_by_six(tile: Tile) -> Bool {
  (width, height) = (tile.bounds().width(), tile.bounds().height())
  (width <= 9 and height <= 6) or (width <= 6 and height <= 9)
}

test "a kept figure's tile is dealt leaned just when one push can give it a new shape" (
  luck: u32,
  level: Level,
  seed: u32,
) {
  set_time_limit(120s)
  var rng = random.new(luck)
  recipe = Recipe { figure: :kept(random_design(edit rng)), level, seed }
  (wide, tall) = (Puzzle.deal(recipe, :wide), Puzzle.deal(recipe, :tall))
  expect dealt_tiles(wide).map(shapes.footprint) == dealt_tiles(tall).map(shapes.footprint)
  finished = wide.homes().map(shapes.shape)
  for puzzle in [wide, tall] {
    for scramble in puzzle.scrambles {
      is_leaned = has_new_shape(scramble.home, finished)
      expect (scramble.push_count() > 0) == is_leaned and scramble.push_count() <= level.depth
      expect finished.has(shapes.shape(scramble.tile)) != is_leaned
      expect is_nine_by_six(scramble.tile) and puzzle.bench.holds(scramble.tile)
      expect not puzzle.homes().any(home => fit.overlap(home, scramble.tile))
    }
  }
}
