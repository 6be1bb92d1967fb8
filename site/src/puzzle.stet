// A puzzle is a figure whose tiles have been scrambled, and an allowance of pushes to put it back.
import json { Json }
import random
import ./bench { Bench }
import ./figures { Figure }
import ./scramble { Scramble }
import ./tile { Tile }

// Each tile is pushed up to `depth` times. `slack` is how far from plain that may leave it, in
// percent.
pub table Level | title: Str   | depth: Size | slack: Size | spare_pushes: Size | shows_seams: Bool {
  apprentice    | "Apprentice" | 1           | 8           | 3                  | true
  potter        | "Potter"     | 1           | 25          | 2                  | false
  master        | "Master"     | 2           | 25          | 0                  | false
}

pub Level is Json

// All that it takes to make the same puzzle again. Only a match has a `score`, which is the number
// of pushes in the win that it has to live up to.
pub data Recipe is Json { figure: Figure, level: Level, seed: u32, score: Int? = none }

pub type Puzzle {
  pub readonly recipe: Recipe,
  pub readonly bench: Bench,
  // There's one for each of the figure's parts, in the same order.
  pub readonly scrambles: List<Scramble>,
  pub readonly allowance: Int,
}
  claim every scramble in @scrambles { scramble.bench == @bench }
  // The allowance covers every push that it takes to reverse the scramble.
  claim @allowance >= @scrambles.sum(scramble => scramble.push_count())

// The bench only decides where the tiles lie, and not their shapes.
pub fn Puzzle.deal(recipe: Recipe, bench: Bench) -> Puzzle {
  claim result.recipe == recipe and result.bench == bench
  claim result.homes() == recipe.figure.tiles()

  // A match allows just its score, unless that wouldn't cover the reversed scramble.
  spec least = result.scrambles.sum(scramble => scramble.push_count())
  spec most = least + recipe.level.spare_pushes
  claim if recipe.score is some(score) and score <= most {
    result.allowance == max(score, least)
  } else {
    result.allowance == most
  }

  var rng = random.new(recipe.seed)
  homes = recipe.figure.tiles()
  var scrambles = homes.map(home => Scramble(home, bench))
  for edit scramble in scrambles {
    scramble.push_at_random(edit rng, homes, recipe.level.depth, recipe.level.slack)
    scramble.turn_at_random(edit rng)
  }

  var order = List.filled_by(scrambles.size, index => index)
  rng.shuffle(edit order)
  for at, slide in bench.shelve(order.map(index => scrambles[index].tile)) {
    scrambles[order[at]].make(:slide(slide))
  }

  // A win can take fewer pushes than a scramble does, by swapping tiles or filling the figure
  // another way. Only a score that was saved by hand can be over the usual allowance.
  needed = scrambles.sum(scramble => scramble.push_count())
  usual = needed + recipe.level.spare_pushes
  allowance = if recipe.score is some(score) { score.clamp(needed, usual) } else { usual }
  Puzzle { recipe, bench, scrambles, allowance }
}

// The figure that has to be filled.
pub fn Puzzle.homes(self) -> List<Tile> { @scrambles.map(scramble => scramble.home) }
