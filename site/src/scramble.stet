// One tile's journey away from its place in the figure, with the way back.
import random { Rng }
import ./bench { Bench }
import ./grid { Point }
import ./shapes { Route }
import ./tile { Move, Push, Step, Tile, exact_area }

pub type Scramble {
  pub readonly bench: Bench,
  pub readonly home: Tile,
  pub readonly tile: Tile,
  pub readonly way_back: List<Step>,
}
  claim exact_area(@tile) == exact_area(@home)
  // The way back starts from the tile as it lies, and ends at its home.
  claim @tile == if @way_back.is_empty() { @home } else { @way_back[0].from }
  claim every i in 0..@way_back.size {
    @way_back[i].to == if i + 1 == @way_back.size { @home } else { @way_back[i + 1].from }
  }
  // It never leaves the bench, so a player can follow it.
  claim @bench.holds(@home) and every step in @way_back { @bench.holds(step.from) }

pub fn Scramble.new(home: Tile, bench: Bench) -> Scramble {
  require bench.holds(home)

  Scramble { bench, home, tile: home, way_back: [] }
}

pub fn Scramble.push_count(self) -> Int { @way_back.count(step => step.move is :lean(_)) }

// A tile that has no room for the move is slid aside first.
pub fn Scramble.make(edit self, move: Move) {
  if @bench.way_to_room(@tile, move) is some(aside) and aside != Point {} { @record(:slide(aside)) }
  @record(move)
}

fn Scramble.record(edit self, move: Move) {
  step = @tile.step_back_from(move) else panic("the tile can't make a move of the scramble")
  if not @bench.holds(step.from) { panic("the bench has no room for a move of the scramble") }
  @tile = step.from
  @way_back.insert(0, step)
}

// Leans the tile toward a plain shape, so that the player has to lean it into a slanted one.
pub fn Scramble.push_at_random(edit self, edit rng: Rng, figure: [Tile], depth: Int, slack: Int) {
  plain = plain_routes(@tile, figure, depth, slack)
  if not plain.is_empty() { @follow(plain[rng.below(plain.size)].pushes) }
}

// A tile that has no room for its pushes on one of the benches is turned first on both, so that
// it's dealt the same way round on each.
fn Scramble.follow(edit self, pushes: [Push]) {
  if not has_room(@tile, pushes) { @make(:turn(:right)) }
  for push in pushes { @make(:lean(push)) }
}

fn has_room(tile: Tile, pushes: [Push]) -> Bool {
  push = pushes.first() else return true
  Bench.all.all(bench => bench.way_to_room(tile, :lean(push)) is not none)
    and tile.leaned(push) is some(leaned)
    and has_room(leaned, pushes[1..])
}

// Any other tile is only turned and slid, at every level.
pub fn is_dealt_leaned(tile: Tile, figure: [Tile]) -> Bool {
  not new_shapes(tile, figure, 1).is_empty()
}

// Any shape will do that's within `slack` percent of the plainest.
fn plain_routes(tile: Tile, figure: [Tile], depth: Int, slack: Int) -> List<Route> {
  choices = routes_to_choose(tile, figure, depth)
  plainest = choices.map(route => shapes.slant(route.tile)).min() else return []
  choices.filter(route => 100 * shapes.slant(route.tile) <= (100 + slack) * plainest)
}

// A tile that has no tidy shape so many pushes away gets fewer. If that doesn't help, it has to be
// dealt untidy.
fn routes_to_choose(tile: Tile, figure: [Tile], depth: Int) -> List<Route> {
  if not is_dealt_leaned(tile, figure) { return [] }
  var untidy = List<Route>()
  for pushes in reverse 1..=depth {
    routes = new_shapes(tile, figure, pushes)
    tidy = routes.filter(route => is_tidy(route.tile))
    if not tidy.is_empty() { return tidy }
    if untidy.is_empty() { untidy = routes }
  }

  untidy
}

// A tile never ends up shaped like any part of the figure, as it would if it were pushed into its
// own mirror image. A single push between two shapes that fit a shelf always has room one way
// round, but a pair may pass through a shape that has none.
fn new_shapes(tile: Tile, figure: [Tile], depth: Int) -> List<Route> {
  finished = figure.map(shapes.shape)
  shapes.exactly_away(tile, depth).filter(route => {
    shapes.fits_shelf(route.tile.bounds())
      and not finished.has(shapes.shape(route.tile))
      and (has_room(tile, route.pushes) or has_room(tile.turned(:right), route.pushes))
  })
}

// A straggling tile would take up the room of two.
fn is_tidy(tile: Tile) -> Bool {
  box = tile.bounds()
  box.width() * box.height() <= min(tile.half_squares() * 5 / 4 + 2, 30)
}

// A long tile is left standing upright, since that's how it fits on a shelf.
pub fn Scramble.turn_at_random(edit self, edit rng: Rng) {
  var quarters = rng.below(4)
  box = @tile.bounds()
  if (if quarters % 2 == 0 { box.width() } else { box.height() }) > 6 {
    quarters = (quarters + 1) % 4
  }

  if quarters == 3 { return @make(:turn(:left)) }
  for _ in 0..quarters { @make(:turn(:right)) }
}
