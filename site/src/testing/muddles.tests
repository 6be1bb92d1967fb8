// Ways to muddle a game, as a player might.
import random { Rng }
import ../bench { Bench }
import ../figures { Figure }
import ../game { Game }
import ../grid { Point }
import ../puzzle { Level, Puzzle, Recipe }
import ../tile { Push, Turn }
import ./games { force_to, lead_to }
import ./generators { design_of_twins }

type Small = Int where -6 <= it <= 6

pub type Deed = slide(Small, Small) | turn(Turn) | lean(u8, Small) | unlean

// A game in which the player has done these things, each to the tile that its number picks.
pub fn after_deeds(recipe: Recipe, deeds: [(u8, Deed)], bench: Bench = :wide) -> Game {
  var game = Game(Puzzle.deal(recipe, bench))
  for (number, deed) in deeds {
    index = Int(number) % game.pieces.size
    match deed {
      :slide(x, y) => game.play(index, :slide(Point { x, y }))
      :turn(turn) => game.play(index, :turn(turn))
      :lean(edge, notches) => game.play(index, :lean(Push { edge: Int(edge) % 4, notches }))
      :unlean => game.unlean(index)
    }

    game.keep_on_bench(index)
  }

  game
}

// Some tiles are pushed at random, and some are put in the place of another with the same area.
pub fn muddle(edit game: Game, edit rng: Rng) {
  for index, scramble in copy game.puzzle.scrambles {
    for _ in 0..rng.below(3) * rng.below(2) {
      game.play(index, :lean(Push { edge: rng.below(4), notches: rng.between(-4, 4) }))
    }

    area = scramble.home.half_squares()
    places = game.puzzle.homes().filter(home => home.half_squares() == area)
    if rng.below(2) == 0 { lead_to(edit game, index, places[rng.below(places.size)]) }
    game.keep_on_bench(index)
  }
}

// The tiles set off for parts of their areas, no two for the same one. Some get there, some stop on
// the way, and some are pushed astray.
pub fn mix_up(edit game: Game, edit rng: Rng) {
  var free = game.puzzle.homes()
  rng.shuffle(edit free)
  for index, tile in game.tiles() {
    at = free.find_where(it => it.half_squares() == tile.half_squares()) else panic("it has a part")
    place = free.remove(at)
    if rng.below(4) > 0 { force_to(edit game, index, place) }
    match rng.below(8) {
      0 => game.unlean(index)
      1 | 2 => game.play(index, :slide(Point { y: 1 }))
      3 => for _ in 0..rng.between(1, 2) {
        game.play(index, :lean(Push { edge: rng.below(4), notches: rng.between(-2, 2) }))
      }
      else => {}
    }

    game.keep_on_bench(index)
  }
}

pub fn mixed_up_game(luck: u32) -> Game {
  var rng = random.new(luck)
  figure = if rng.below(3) == 0 {
    figures.nine[rng.below(9)]
  } else {
    Figure.kept(design_of_twins(edit rng, rng.between(2, 5), rng.between(4, 12)))
  }

  recipe = Recipe { figure, level: Level.all[rng.below(3)], seed: luck }
  var game = Game(Puzzle.deal(recipe, Bench.all[rng.below(2)]))
  mix_up(edit game, edit rng)
  game
}
