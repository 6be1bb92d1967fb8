import ./bench { Bench }
import ./figures { Figure }
import ./fit
import ./grid { Point }
import ./shapes
import ./tile { tile_at }

fn dealt_tiles(puzzle: Puzzle) -> List<Tile> { puzzle.scrambles.map(scramble => scramble.tile) }

test "the tiles are dealt onto the bench, clear of the figure and of each other" {
  set_time_limit(120s)
  recipe = Recipe { figure: each(Figure.all), level: each(Level.all), seed: u32(each(0..8)) }
  bench = each(Bench.all)
  puzzle = Puzzle.deal(recipe, bench)
  expect puzzle.homes() == recipe.figure.tiles()
  tiles = dealt_tiles(puzzle)
  for index, tile in tiles {
    expect bench.way_back_on(tile) == Point {}
    expect not (puzzle.homes() + tiles[..index]).any(other => fit.overlap(other, tile))
  }
}

test "every tile needs a push, and the allowance has the level's spare ones on top" {
  recipe = Recipe { figure: each(Figure.all), level: each(Level.apprentice, :potter), seed: 5 }
  puzzle = Puzzle.deal(recipe, :wide)
  finished = puzzle.homes().map(shapes.shape)
  expect not dealt_tiles(puzzle).any(tile => finished.has(shapes.shape(tile)))
  expect puzzle.allowance == puzzle.scrambles.size + if recipe.level == :potter { 2 } else { 3 }
}

test "a master's tile that was pushed twice can't get home in one push" {
  puzzle = Puzzle.deal(Recipe { figure: each(Figure.all), level: :master, seed: 5 }, :wide)
  twice = puzzle.scrambles.filter(scramble => scramble.push_count() == 2)
  expect twice.size * 2 > puzzle.scrambles.size
  expect puzzle.allowance == puzzle.scrambles.size + twice.size
  for scramble in twice {
    home = shapes.shape(scramble.home)
    expect not shapes.exactly_away(scramble.tile, 1).any(route => shapes.shape(route.tile) == home)
  }
}

test "an apprentice makes the ram's brow from a plain rectangle" (seed: u32) {
  puzzle = Puzzle.deal(Recipe { figure: :ram, level: :apprentice, seed }, :wide)
  rectangle = tile_at([(0, 0), (3, 0), (3, 2), (0, 2)])
  expect shapes.shape(puzzle.scrambles[0].tile) == shapes.shape(rectangle)
}

test "the seed changes the tiles, and the bench only changes where they lie" {
  recipe = Recipe { figure: :fox, level: :potter, seed: 1 }
  footprints = dealt_tiles(Puzzle.deal(recipe, :wide)).map(shapes.footprint)
  expect dealt_tiles(Puzzle.deal(recipe, :tall)).map(shapes.footprint) == footprints
  other = Puzzle.deal(Recipe { ..recipe, seed: 2 }, :wide)
  expect dealt_tiles(other).map(shapes.footprint) != footprints
}

// Every corner of every tile, and the allowance, boiled down to one number.
fn fingerprint(figure: Figure) -> Int {
  var numbers = List<Int>()
  for level in Level.all {
    for seed in 0..4 {
      for bench in Bench.all {
        puzzle = Puzzle.deal(Recipe { figure, level, seed: u32(seed) }, bench)
        numbers.push(puzzle.allowance)
        for tile in dealt_tiles(puzzle) {
          numbers += tile.corners.flat_map(corner => [corner.x, corner.y])
        }
      }
    }
  }

  var total = 0
  for number in numbers { total = (total * 101 + number).floor_mod(1_000_003) }
  total
}

// Saved work is replayed from its seed, so a seed that dealt other tiles would garble it.
test "a seed deals what it always has" {
  set_time_limit(120s)
  expect Figure.all.map(fingerprint)
    == [321391, 28250, 537736, 680727, 627884, 493033, 741605, 358365, 779201]
}
