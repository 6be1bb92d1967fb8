// Shares out the figure's parts among the tiles, for the hints to lead them to.
import ./game { Game, Piece }
import ./tile { Tile, exact_area }
import ./ways { Goal, Way, is_way_for }

part proofs/plan

// How a tile could get to `place`, which is the figure's part number `part`. `way` goes on from the
// tile as it is, if there is one. It has a `restart` only if the plan may start it again.
pub data Course { part: Int, place: Tile, way: Way?, restart: Restart? = none }

// What a tile would cost in all if it were started again. `waste` is how many fewer pushes that is
// than its way takes, or than it has spent if it has no way.
pub data Restart { pushes: Int, waste: Int }

// The blue patch is one of the figure's own parts, and has the tile's area.
pub spec fn is_place_for(game: Game, index: Int, place: Tile) -> Bool {
  0 <= index < game.pieces.size
    and exact_area(place) == exact_area(game.pieces[index].tile)
    and any scramble in game.puzzle.scrambles { scramble.home == place }
}

// The least that a tile costs, if it takes back what it has to.
pub spec fn least_pushes(course: Course) -> Int {
  course.restart?.pushes else course.way?.pushes else 0
}

// Its way is one that the piece can take, and any restart costs no more than that.
spec fn is_sound(piece: Piece, course: Course) -> Bool {
  if course.way is some(way) {
    is_way_for(piece, way) and least_pushes(course) <= way.pushes
  }
}

// Only such a course can be in a plan.
spec fn gets_there(game: Game, index: Int, course: Course) -> Bool {
  is_place_for(game, index, course.place)
    and is_sound(game.pieces[index], course)
    and (course.way is not none or course.restart is not none)
}

// Each tile has a part to itself, and the allowance covers them all.
pub spec fn is_plan_for(game: Game, plan: [Course]) -> Bool {
  is_permutation(plan.map(course => course.place), game.puzzle.scrambles.map(it => it.home))
    and plan.sum(least_pushes) <= game.puzzle.allowance
    and every i, course in plan { gets_there(game, i, course) }
}

// No course has a restart while the pushes left can finish the figure without one.
pub fn plan_for(game: Game) -> List<Course> {
  claim is_plan_for(game, result)

  goals = game.puzzle.homes().map(home => Goal(home))
  onward = List.filled_by(game.pieces.size, index => courses_for(game, index, goals))
  if best_plan(game, onward) is some(plan) { return plan }

  all = List.filled_by(onward.size, index => with_restarts(game, index, onward[index], goals))
  best_plan(game, all) else plan_home(game, all)
}

spec fn are_courses_for(game: Game, index: Int, courses: [Course]) -> Bool {
  courses.size == game.puzzle.scrambles.size and every part, course in courses {
    course.place == game.puzzle.scrambles[part].home and is_sound(game.pieces[index], course)
  }
}

// A course to each of the parts.
fn courses_for(game: Game, index: Int, goals: [Goal]) -> List<Course> {
  claim are_courses_for(game, index, result)

  (scrambles, found) = (game.puzzle.scrambles, ways.ways_to(game.pieces[index], goals))
  List.filled_by(scrambles.size, part => {
    Course { part, place: scrambles[part].home, way: found[part] }
  })
}

// The tile can get to its own part for no more pushes than its scramble took.
spec fn leads_home(game: Game, index: Int, courses: [Course]) -> Bool {
  gets_there(game, index, courses[index])
    and least_pushes(courses[index]) <= game.puzzle.scrambles[index].push_count()
}

// A tile may start again from where it was dealt, if that costs less than going on.
fn with_restarts(game: Game, index: Int, courses: [Course], goals: [Goal]) -> List<Course> {
  proved require 0 <= index < game.pieces.size and are_courses_for(game, index, courses)
  claim are_courses_for(game, index, result) and leads_home(game, index, result)

  scramble = game.puzzle.scrambles[index]
  afresh = ways.ways_to(Piece { tile: scramble.tile }, goals)
  List.filled_by(courses.size, part => {
    (course, found) = (courses[part], afresh[part]?.pushes)

    // The reversed scramble always leads to the tile's own part, whatever the search found.
    pushes = if part == index {
      min(found else scramble.push_count(), scramble.push_count())
    } else {
      found else return course
    }

    if course.way is some(way) and way.pushes <= pushes { return course }
    waste = (course.way?.pushes else game.pieces[index].pushes.size) - pushes
    Course { ..course, restart: Restart { pushes, waste } }
  })
}

// This is only here for the proof that there's always a plan. The search would find this one or a
// better, so it's never reached, but that isn't proved.
fn plan_home(game: Game, courses: [List<Course>]) -> List<Course> {
  proved require courses.size == game.pieces.size
    and every i, own in courses { are_courses_for(game, i, own) and leads_home(game, i, own) }
  claim is_plan_for(game, result)

  plan = List.filled_by(courses.size, index => courses[index][index])
  prove plan.map(course => course.place) == game.puzzle.scrambles.map(it => it.home)
  proof sum_is_bounded(plan, game.puzzle.scrambles.map(scramble => scramble.push_count()))
  plan
}

// It's none if the allowance covers no plan of these courses.
fn best_plan(game: Game, courses: [List<Course>]) -> List<Course>? {
  proved require courses.size == game.pieces.size
    and every i, own in courses { are_courses_for(game, i, own) }
  claim if result is some(plan) { is_plan_for(game, plan) }

  offers = List.filled_by(courses.size, index => offers_for(game, index, courses[index]))
  chosen = try choose(offers, game.puzzle.homes(), game.puzzle.allowance)
  plan = chosen.map(offer => offer.course)
  prove plan.map(course => course.place) == chosen.map(offer => offer.course.place)
  proof sum_is_bounded(plan, chosen.map(offer => offer.cost.pushes))
  plan
}

// What counts against a plan, or one tile's share of it. Each field outweighs all that follow it.
data Cost {
  // Ways that go back.
  last_resorts: Int = 0,
  // Tiles that won't stay where they lie. So as many finished tiles as possible are kept in place.
  tiles_moved: Int,
  restarts: Int = 0,
  // Tiles that go to a part that isn't their own.
  strays: Int,
  pushes: Int,
  leans: Int = 0,
}

Cost is Ordered

fn Cost.plus(self, other: Cost) -> Cost {
  Cost {
    last_resorts: @last_resorts + other.last_resorts,
    tiles_moved: @tiles_moved + other.tiles_moved,
    restarts: @restarts + other.restarts,
    strays: @strays + other.strays,
    pushes: @pushes + other.pushes,
    leans: @leans + other.leans,
  }
}

// A course, and its cost by either its way or its restart.
data Offer { course: Course, cost: Cost }

// A tile may go to any part that has its area.
fn offers_for(game: Game, index: Int, courses: [Course]) -> List<Offer> {
  proved require 0 <= index < game.pieces.size and are_courses_for(game, index, courses)
  claim every offer in result {
    gets_there(game, index, offer.course) and least_pushes(offer.course) <= offer.cost.pushes
  }

  tile = game.pieces[index].tile
  var offers = List<Offer>()
  for course in courses {
    if course.place.half_squares() != tile.half_squares() { continue }
    strays = Int(course.part != index)
    if course.way is some(way) {
      cost = Cost {
        last_resorts: Int(way.goes_back),
        tiles_moved: Int(not lies_on(tile, course.place)),
        strays,
        pushes: way.pushes,
        leans: way.leans,
      }

      offers.push(Offer { course, cost })
    }

    if course.restart is some(restart) {
      cost = Cost { tiles_moved: 1, restarts: 1, strays, pushes: restart.pushes }
      offers.push(Offer { course, cost })
    }
  }

  offers
}

pub fn lies_on(tile: Tile, place: Tile) -> Bool {
  claim result == is_permutation(tile.corners, place.corners)

  tile.corners.sorted() == place.corners.sorted()
}

// The parts that earlier tiles have taken, as a bit for each, and the pushes that they've left.
data Share { taken: Int, pushes: Int }

fn Share.allows(self, offer: Offer) -> Bool {
  (@taken & (1 << offer.course.part)) == 0 and offer.cost.pushes <= @pushes
}

fn Share.after(self, offer: Offer) -> Share {
  Share { taken: @taken | (1 << offer.course.part), pushes: @pushes - offer.cost.pushes }
}

// The cheapest plan that takes one of each tile's offers. It's none if the allowance covers none.
fn choose(offers: [List<Offer>], homes: [Tile], allowance: Int) -> List<Offer>? {
  require offers.size == homes.size and allowance >= 0
  claim if result is some(plan) {
    is_permutation(plan.map(offer => offer.course.place), homes)
      and plan.sum(offer => offer.cost.pushes) <= allowance
      and every i, offer in plan { offers[i].has(offer) }
  }

  var known = List.filled(allowance + 1, Map<Int, Cost?>())
  var share = Share { taken: 0, pushes: allowance }
  var plan = List<Offer>(), free = homes.list()
  for index in 0..offers.size {
    invariant plan.size == index and is_permutation(plan.map(it => it.course.place) + free, homes)
    invariant share.pushes >= 0 and plan.sum(it => it.cost.pushes) + share.pushes == allowance
    invariant every i, chosen in plan { offers[i].has(chosen) }

    (offer, _) = try offers[index]
      .filter(it => free.has(it.course.place) and it.cost.pushes <= share.pushes)
      .filter_map(it => (it, try least_cost_with(edit known, it, offers[index + 1..], share)))
      .min_by(((_, cost)) => cost)

    share = share.after(offer)
    free.remove(free.find(offer.course.place) else panic("the part isn't free"))
    plan.push(offer)
  }

  plan
}

// The cost of the best plan that has this offer, and one for each later tile. What's best for those
// only depends on their share, so it's worked out once for each share, and kept in `known` by
// its pushes and then its parts.
fn least_cost_with(
  edit known: List<Map<Int, Cost?>>,
  offer: Offer,
  later: [List<Offer>],
  share: Share,
) -> Cost? {
  if not share.allows(offer) { return none }
  if later.is_empty() { return offer.cost }
  rest = share.after(offer)
  if known[rest.pushes].get(rest.taken) is some(least) { return offer.cost.plus(try least) }
  least = later[0].filter_map(it => least_cost_with(edit known, it, later[1..], rest)).min()
  known[rest.pushes][rest.taken] = least
  offer.cost.plus(try least)
}
