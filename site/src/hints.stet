// Works out a next step from wherever the player has got to, without wasting what they've done.
import ./bench { Bench }
import ./cover { Spot }
import ./game { Game, Piece }
import ./plan { Course, is_place_for, least_pushes, lies_on, plan_for }
import ./shapes
import ./tile { Push, Tile, Turn, exact_area }

part proofs/hints

// A tile is slid or turned aside to make room for a lean, and then lies on `spot`.
pub type Advice =
  | unlean
  | slide_aside(spot: Tile)
  | turn_aside(spot: Tile)
  | lean(Push)
  | turn(Turn)
  | slide

// What to do next with one tile, on its way to `place`.
pub data Hint { index: Int, place: Tile, advice: Advice }

// The hint is about the preferred tile if it can be. It's none once every tile is in place.
pub fn next(game: Game, preferred: Int?) -> Hint? {
  claim if result is some(hint) {
    stays_on_bench(hint.advice, game.pieces[hint.index].tile, game.puzzle.bench)
  }

  claim if result is some(hint) { is_place_for(game, hint.index, hint.place) }
  claim if result is some(hint) { game.puzzle.bench.holds(hint.place) }
  claim if result is some(hint) and hint.advice != :unlean {
    not is_permutation(game.pieces[hint.index].tile.corners, hint.place.corners)
  }

  // The allowance never stops a lean that a hint asks for.
  claim if result is some(hint) and hint.advice is :lean(push) {
    game.can_lean(hint.index, push.edge)
  }

  // Nobody is left without a hint before the figure is filled.
  claim if result is none { game.is_filled() }

  courses = plan_for(game)
  places = courses.map(course => course.place)
  order = List.filled_by(places.size, index => index).sorted_by(index => index != preferred)
  prove every i in 0..places.size { order.has(i) }
  if tile_to_unlean(game, courses, order) is some(index) {
    return Hint { index, place: places[index], advice: :unlean }
  }

  proof if every i, place in places { is_permutation(game.pieces[i].tile.corners, place.corners) } {
    tiles_in_place_fill(game, places)
  }

  index = try order.first_where(it => not lies_on(game.pieces[it].tile, places[it]))
  proof courses_cost_more(game.pieces, courses, index)
  advice: Advice = if courses[index].way?.start is some(:lean(push)) {
    lean_or_make_room(game.pieces[index].tile, push, game.puzzle.bench)
  } else {
    turn_or_slide(game.pieces[index].tile, places[index])
  }

  Hint { index, place: places[index], advice }
}

// A push that spoiled a tile is taken back first. Then, of the tiles that may start again, it's the
// one with the worst waste, since that may be enough. No waste is worse than having no way on, and
// a tile in its place comes last.
fn tile_to_unlean(game: Game, courses: [Course], order: [Int]) -> Int? {
  if order.first_where(it => courses[it].way?.start == :unlean) is some(index) { return index }
  wasteful = order.filter_map(index => (index, try courses[index].restart))
  (worst, _) = try wasteful.min_by(((index, restart)) => {
    is_in_place = lies_on(game.pieces[index].tile, courses[index].place)
    (is_in_place, courses[index].way is not none, -restart.waste)
  })

  worst
}

// The dashes that show a lean lie wholly on the bench, and so does the outline that makes room.
spec fn stays_on_bench(advice: Advice, tile: Tile, bench: Bench) -> Bool {
  match advice {
    :lean(push) => tile.leaned(push) is some(dashes) and bench.holds(dashes)
    :slide_aside(spot) | :turn_aside(spot) => bench.holds(spot)
    :unlean | :turn(_) | :slide => true
  }
}

// A lean that's too long for the bench either way round is made in parts, which count as one push.
fn lean_or_make_room(tile: Tile, push: Push, bench: Bench) -> Advice {
  claim stays_on_bench(result, tile, bench)
  claim result != :unlean and if result is :lean(part) { part.edge == push.edge }

  if push.notches == 0 { panic("the bench has no room for a single notch") }
  if tile.leaned(push) is some(leaned) and bench.holds(leaned) { return :lean(push) }
  if bench.way_to_room(tile, :lean(push)) is some(aside) { return :slide_aside(tile.slid(aside)) }

  turned = tile.turned(:right)
  if bench.way_to_room(turned, :lean(push)) is not none {
    return :turn_aside(turned.slid(bench.way_back_on(turned)))
  }

  lean_or_make_room(tile, Push { ..push, notches: push.notches - push.notches.sign() }, bench)
}

fn turn_or_slide(tile: Tile, place: Tile) -> Advice {
  goal = shapes.footprint(place)
  if shapes.footprint(tile) == goal { return :slide }
  :turn(if shapes.footprint(tile.turned(:left)) == goal { :left } else { :right })
}
