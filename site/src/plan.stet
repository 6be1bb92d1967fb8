// Shares out the figure's parts among the tiles, for the hints to lead them to.
import ./game { Game, Piece }
import ./grid { Point }
import ./shapes
import ./tile { Tile, exact_area }
import ./ways { Goal, Outlook, Way, is_way_on }

part proofs/plan

// How a tile could get to `place`, which is the figure's part number `part`. `way` goes on from the
// tile as it is, and `afresh` is what it would cost if it were started again. A tile `is_spoiled`
// if it had this part's shape before its last push, and now has no part's. Then its way is just
// to take that back.
pub data Course { part: Int, place: Tile, way: Way, afresh: Int, is_spoiled: Bool }

// The blue patch is one of the figure's own parts, and has the tile's area.
pub spec fn is_place_for(game: Game, index: Int, place: Tile) -> Bool {
  0 <= index < game.pieces.size
    and exact_area(place) == exact_area(game.pieces[index].tile)
    and any scramble in game.puzzle.scrambles { scramble.home == place }
}

spec fn leads_on(piece: Piece, course: Course) -> Bool {
  course.is_spoiled or is_way_on(piece, course.way)
}

// The least that a tile costs, if it takes back what it has to.
pub spec fn least_pushes(course: Course) -> Int { min(course.way.pushes, course.afresh) }

// Each tile has a part to itself, and the allowance covers them all.
spec fn is_plan_for(game: Game, plan: [Course]) -> Bool {
  is_permutation(plan.map(course => course.place), game.puzzle.scrambles.map(it => it.home))
    and plan.sum(least_pushes) <= game.puzzle.allowance
    and every i, course in plan {
      is_place_for(game, i, course.place) and leads_on(game.pieces[i], course)
    }
}

// No tile is started again unless the allowance leaves no other way.
pub fn plan_for(game: Game) -> List<Course> {
  claim is_plan_for(game, result)

  goals = game.puzzle.homes().map(home => Goal(home))
  courses = List.filled_by(game.pieces.size, index => courses_for(game, index, goals))
  best_plan(game, courses, false) else best_plan(game, courses, true) else plan_home(game, courses)
}

spec fn are_courses_for(game: Game, index: Int, courses: [Course]) -> Bool {
  courses.size == game.puzzle.scrambles.size
    and courses[index].afresh <= game.puzzle.scrambles[index].push_count()
    and every part, course in courses {
      course.place == game.puzzle.scrambles[part].home and leads_on(game.pieces[index], course)
    }
}

// The allowance always covers this plan, so the search finds none that's worse.
fn plan_home(game: Game, courses: [List<Course>]) -> List<Course> {
  proved require courses.size == game.pieces.size
    and every i, own in courses { are_courses_for(game, i, own) }
  claim is_plan_for(game, result)

  plan = List.filled_by(courses.size, index => courses[index][index])
  prove plan.map(course => course.place) == game.puzzle.scrambles.map(it => it.home)
  proof sum_is_bounded(plan, game.puzzle.scrambles.map(scramble => scramble.push_count()))
  plan
}

fn best_plan(game: Game, courses: [List<Course>], may_start_again: Bool) -> List<Course>? {
  proved require courses.size == game.pieces.size
    and every i, own in courses { are_courses_for(game, i, own) }
  claim if result is some(plan) { is_plan_for(game, plan) }

  offers = List.filled_by(courses.size, it => offers_for(game, it, courses[it], may_start_again))
  chosen = try choose(offers, game.puzzle.homes(), game.puzzle.allowance)
  plan = chosen.map(offer => offer.course)
  proof sum_is_bounded(plan, chosen.map(offer => offer.pushes))
  plan
}

// A course to each of the parts.
fn courses_for(game: Game, index: Int, goals: [Goal]) -> List<Course> {
  claim are_courses_for(game, index, result)

  (piece, scrambles) = (game.pieces[index], game.puzzle.scrambles)
  (now, dealt) = (Outlook(piece), Outlook(Piece { tile: scrambles[index].tile }))
  spoiled = spoiled_shape(piece, goals)
  List.filled_by(scrambles.size, part => {
    (found, is_spoiled) = (dealt.way_to(goals[part]).pushes, spoiled == goals[part].shape)
    Course {
      part,
      place: scrambles[part].home,
      way: if is_spoiled { Way { pushes: piece.pushes.size - 1 } } else { now.way_to(goals[part]) },
      afresh: if part == index { min(found, scrambles[index].push_count()) } else { found },
      is_spoiled,
    }
  })
}

// The shape that a tile had before its last push, if that left it with no part's shape.
fn spoiled_shape(piece: Piece, goals: [Goal]) -> List<Point>? {
  shape = shapes.shape(piece.tile)
  if goals.any(goal => goal.shape == shape) { return none }
  shapes.shape(try piece.tile.leaned((try piece.pushes.last()).reversed()))
}

// A course, and what it costs if it's taken one way. The best plan has the least sum of ranks.
data Offer { course: Course, pushes: Int, rank: Int }

fn offers_for(game: Game, index: Int, courses: [Course], may_start_again: Bool) -> List<Offer> {
  proved require 0 <= index < game.pieces.size and are_courses_for(game, index, courses)
  claim every offer in result {
    is_place_for(game, index, offer.course.place)
      and leads_on(game.pieces[index], offer.course)
      and least_pushes(offer.course) <= offer.pushes
  }

  piece = game.pieces[index]
  var offers = List<Offer>()
  for course in courses {
    if course.place.half_squares() != piece.tile.half_squares() { continue }
    (way, strays) = (course.way, course.part != index)
    moves = not lies_on(piece.tile, course.place)
    offers.push(Offer { course, pushes: way.pushes, rank: rank(way, moves, false, strays) })
    if may_start_again and course.afresh < way.pushes {
      again = Way { pushes: course.afresh }
      offers.push(Offer { course, pushes: again.pushes, rank: rank(again, true, true, strays) })
    }
  }

  offers
}

// Each of these outweighs all that follow it, since none comes to a hundred in a whole plan. So
// finished tiles stay in place if they can, and after that tiles go to their own parts.
fn rank(way: Way, moves: Bool, starts_again: Bool, strays: Bool) -> Int {
  var total = 0
  for fault in [way.goes_back, moves, starts_again, strays] { total = 100 * total + Int(fault) }
  100 * (100 * total + way.pushes) + way.leans
}

pub fn lies_on(tile: Tile, place: Tile) -> Bool {
  claim result == is_permutation(tile.corners, place.corners)

  tile.corners.sorted() == place.corners.sorted()
}

// The parts that earlier tiles have taken, as a bit for each, and the pushes that they've left.
data Share { taken: Int, pushes: Int }

fn Share.after(self, offer: Offer) -> Share {
  Share { taken: @taken | (1 << offer.course.part), pushes: @pushes - offer.pushes }
}

// The best plan that takes one of each tile's offers. It's none if the allowance covers none.
fn choose(offers: [List<Offer>], homes: [Tile], allowance: Int) -> List<Offer>? {
  require offers.size == homes.size and allowance >= 0
  claim if result is some(plan) {
    is_permutation(plan.map(offer => offer.course.place), homes)
      and plan.sum(offer => offer.pushes) <= allowance
      and every i, offer in plan { offers[i].has(offer) }
  }

  var known = Map<Share, Int?>(), share = Share { taken: 0, pushes: allowance }
  var plan = List<Offer>(), free = homes.list()
  for index in 0..offers.size {
    invariant plan.size == index and is_permutation(plan.map(it => it.course.place) + free, homes)
    invariant share.pushes >= 0 and plan.sum(it => it.pushes) + share.pushes == allowance
    invariant every i, chosen in plan { offers[i].has(chosen) }

    offer = try offers[index]
      .filter(it => free.has(it.course.place) and it.pushes <= share.pushes)
      .min_by(it => best_rank_with(edit known, it, offers[index + 1..], share) else Int.max_value())

    share = share.after(offer)
    free.remove(free.find(offer.course.place) else panic("the part isn't free"))
    plan.push(offer)
  }

  plan
}

// The rank of the best plan that has this offer, and one for each later tile. What's best for those
// only depends on their share, so it's worked out once for each share, and kept in `known`.
fn best_rank_with(
  edit known: Map<Share, Int?>,
  offer: Offer,
  later: [List<Offer>],
  share: Share,
) -> Int? {
  rest = share.after(offer)
  if rest.taken == share.taken or rest.pushes < 0 { return none }
  if later.is_empty() { return offer.rank }
  if not known.has(rest) {
    known[rest] = later[0].filter_map(it => best_rank_with(edit known, it, later[1..], rest)).min()
  }

  offer.rank + try known[rest]
}
