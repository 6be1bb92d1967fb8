// One tile's journey away from its place in the figure, with the way back.
import random { Rng }
import ./bench { Bench }
import ./grid { Point }
import ./shapes
import ./tile { Move, Step, Tile, exact_area }

pub type Scramble {
  pub readonly bench: Bench,
  pub readonly home: Tile,
  pub readonly tile: Tile,
  pub readonly way_back: List<Step>,
}
  claim exact_area(@tile) == exact_area(@home)
  // The way back starts from the tile as it lies, and ends at its home.
  claim @tile == if @way_back.is_empty() { @home } else { @way_back[0].from }
  claim every i in 0..@way_back.size {
    @way_back[i].to == if i + 1 == @way_back.size { @home } else { @way_back[i + 1].from }
  }
  // It never leaves the bench, so a player can follow it.
  claim @bench.holds(@home) and every step in @way_back { @bench.holds(step.from) }

pub fn Scramble.new(home: Tile, bench: Bench) -> Scramble {
  require bench.holds(home)

  Scramble { bench, home, tile: home, way_back: [] }
}

pub fn Scramble.push_count(self) -> Int { @way_back.count(step => step.move is :lean(_)) }

// A tile that has no room for the move is slid aside first.
pub fn Scramble.make(edit self, move: Move) {
  if @bench.way_to_room(@tile, move) is some(aside) and aside != Point {} { @record(:slide(aside)) }
  @record(move)
}

fn Scramble.record(edit self, move: Move) {
  step = @tile.step_back_from(move) else panic("the tile can't make a move of the scramble")
  if not @bench.holds(step.from) { panic("the bench has no room for a move of the scramble") }
  @tile = step.from
  @way_back.insert(0, step)
}

// Leans the tile toward a plain shape, so that the player has to lean it into a slanted one.
pub fn Scramble.push_at_random(edit self, edit rng: Rng, figure: [Tile], depth: Int, slack: Int) {
  plain = plain_routes(@tile, figure, depth, slack)
  if plain.is_empty() { return }
  for push in plain[rng.below(plain.size)].pushes { @make(:lean(push)) }
}

// Any shape will do that's within `slack` percent of the plainest. A tile that has no tidy shape so
// many pushes away gets fewer. It never ends up shaped like any part of the figure, as it would if
// it were pushed into its own mirror image.
fn plain_routes(tile: Tile, figure: [Tile], depth: Int, slack: Int) -> List<shapes.Route> {
  if depth <= 0 { return [] }
  finished = figure.map(shapes.shape)
  choices = shapes.exactly_away(tile, depth).filter(route => {
    suits_shelf(route.tile) and not finished.has(shapes.shape(route.tile))
  })

  plainest = choices.map(route => shapes.slant(route.tile)).min()
    else return plain_routes(tile, figure, depth - 1, slack)

  choices.filter(route => 100 * shapes.slant(route.tile) <= (100 + slack) * plainest)
}

// A long or straggling tile would take up the room of two.
fn suits_shelf(tile: Tile) -> Bool {
  box = tile.bounds()
  max(box.width(), box.height()) <= 9
    and min(box.width(), box.height()) <= 6
    and box.width() * box.height() <= min(tile.half_squares() * 5 / 4 + 2, 30)
}

// A long tile is left standing upright, since that's how it fits on a shelf.
pub fn Scramble.turn_at_random(edit self, edit rng: Rng) {
  var quarters = rng.below(4)
  box = @tile.bounds()
  if (if quarters % 2 == 0 { box.width() } else { box.height() }) > 6 {
    quarters = (quarters + 1) % 4
  }

  if quarters == 3 { return @make(:turn(:left)) }
  for _ in 0..quarters { @make(:turn(:right)) }
}
