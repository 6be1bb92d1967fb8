// Works out a next step from wherever the player has got to, without wasting what they've done.
import ./bench { Bench }
import ./cover { Spot }
import ./game { Game, Piece }
import ./shapes
import ./tile { Push, Tile, Turn, exact_area }

part proofs/hints

// A tile is slid or turned aside to make room for a lean, and then lies on `spot`.
pub type Advice =
  | unlean
  | slide_aside(spot: Tile)
  | turn_aside(spot: Tile)
  | lean(Push)
  | turn(Turn)
  | slide

// What to do next with one tile, on its way to `place`.
pub data Hint { index: Int, place: Tile, advice: Advice }

// The hint is about the preferred tile if it can be. It's none once every tile is in place.
pub fn next(game: Game, preferred: Int?) -> Hint? {
  claim if result is some(hint) {
    stays_on_bench(hint.advice, game.pieces[hint.index].tile, game.puzzle.bench)
  }

  claim if result is some(hint) { is_place_for(game, hint.index, hint.place) }
  claim if result is some(hint) { game.puzzle.bench.holds(hint.place) }
  claim if result is some(hint) and hint.advice != :unlean {
    not is_permutation(game.pieces[hint.index].tile.corners, hint.place.corners)
  }

  // The allowance never stops a lean that a hint asks for.
  claim if result is some(hint) and hint.advice is :lean(push) {
    game.can_lean(hint.index, push.edge)
  }

  // Nobody is left without a hint before the figure is filled.
  claim if result is none { game.is_filled() }

  places = choose_places(game)
  ways = List.filled_by(places.size, index => way(game.pieces[index], places[index]))
  order = List.filled_by(places.size, index => index).sorted_by(index => index != preferred)

  if ways.sum(it => it.pushes) > game.puzzle.allowance {
    // The worst waste is taken back first, since that may be enough, and a tile in its place last.
    waste = List.filled_by(places.size, it => ways[it].pushes - fewest_pushes(game, it, places[it]))
    wasteful = order
      .filter(it => waste[it] > 0)
      .min_by(it => (lies_on(game.pieces[it].tile, places[it]), -waste[it]))

    proof if wasteful is none {
      prove every i in 0..places.size { order.has(i) }
      thrifty_ways_are_affordable(game, places, ways)
    }

    index = try wasteful
    return Hint { index, place: places[index], advice: :unlean }
  }

  proof if every i, place in places { is_permutation(game.pieces[i].tile.corners, place.corners) } {
    tiles_in_place_fill(game, places)
  }

  index = try order.first_where(it => not lies_on(game.pieces[it].tile, places[it]))
  proof ways_cost_more(game.pieces, ways, index)
  advice: Advice = if ways[index].first is some(push) {
    lean_or_make_room(game.pieces[index].tile, push, game.puzzle.bench)
  } else {
    turn_or_slide(game.pieces[index].tile, places[index])
  }

  Hint { index, place: places[index], advice }
}

// The blue patch is one of the figure's own parts, and has the tile's area.
spec fn is_place_for(game: Game, index: Int, place: Tile) -> Bool {
  0 <= index < game.pieces.size
    and exact_area(place) == exact_area(game.pieces[index].tile)
    and any scramble in game.puzzle.scrambles { scramble.home == place }
}

// The dashes that show a lean lie wholly on the bench, and so does the outline that makes room.
spec fn stays_on_bench(advice: Advice, tile: Tile, bench: Bench) -> Bool {
  match advice {
    :lean(push) => tile.leaned(push) is some(dashes) and bench.holds(dashes)
    :slide_aside(spot) | :turn_aside(spot) => bench.holds(spot)
    :unlean | :turn(_) | :slide => true
  }
}

// A tile that the player has put in another's place, such as the other horn's, can stay there, as
// long as the allowance covers that swap as well as the earlier ones.
fn choose_places(game: Game) -> List<Tile> {
  claim is_permutation(result, game.puzzle.homes())
  claim every i, place in result { is_place_for(game, i, place) }
  claim result == game.puzzle.homes() or is_affordable(game, result)

  (tiles, homes) = (game.tiles(), game.puzzle.homes())
  var places = copy homes
  for index, tile in tiles {
    invariant is_permutation(places, homes)
    invariant every i, place in places { is_place_for(game, i, place) }
    invariant places == homes or is_affordable(game, places)

    other = places.find_where(place => lies_on(tile, place)) else continue
    proof same_corners_cover_alike(tile, places[other])
    if lies_on(tiles[other], places[other]) { continue }
    var swapped = places
    swapped.swap(index, other)
    if is_affordable(game, swapped) { places = swapped }
  }

  places
}

fn is_affordable(game: Game, places: [Tile]) -> Bool {
  List.filled_by(places.size, index => fewest_pushes(game, index, places[index])).sum()
    <= game.puzzle.allowance
}

fn lies_on(tile: Tile, place: Tile) -> Bool {
  claim result == is_permutation(tile.corners, place.corners)

  tile.corners.sorted() == place.corners.sorted()
}

// `pushes` is what the tile will have cost in all, and `first` is the next one to make, if any.
data Way { pushes: Int, first: Push? = none }

// A thousand more pushes are more than any allowance has.
fn no_way(piece: Piece) -> Way { Way { pushes: piece.pushes.size + 1000 } }

// The cheapest way to give a piece the shape of a place, with two more pushes at most.
fn way(piece: Piece, place: Tile) -> Way {
  claim result.pushes >= piece.pushes.size
  claim if result.first is some(push) and piece.pushes.last()?.edge != push.edge {
    result.pushes > piece.pushes.size
  }

  goal = shapes.shape(place)
  if shapes.shape(piece.tile) == goal { return Way { pushes: piece.pushes.size } }

  // If its last push is all that's wrong, no way forward is as good as taking that back.
  if piece.pushes.last() is some(last) and piece.tile.leaned(last.reversed()) is some(before) {
    if shapes.shape(before) == goal { return no_way(piece) }
  }

  near_goal = shapes.exactly_away(place, 1).map(route => shapes.shape(route.tile))
  ways = shapes.extended(shapes.Route { tile: piece.tile }).filter_map(route => {
    (push, shape) = (route.pushes[0], shapes.shape(route.tile))
    if push.reversed() == piece.pushes.last() or not (shape == goal or near_goal.has(shape)) {
      return none
    }

    cost = if piece.pushes.last()?.edge == push.edge { 0 } else { 1 }
    still_to_come = if shape == goal { 0 } else { 1 }
    some((piece.pushes.size + cost + still_to_come, still_to_come, push))
  })

  (pushes, _, first) = ways.min_by(it => (it.0, it.1)) else return no_way(piece)
  Way { pushes, first }
}

// What a tile would cost if it were started again. Its scramble's way back is one way home.
fn fewest_pushes(game: Game, index: Int, place: Tile) -> Int {
  scramble = game.puzzle.scrambles[index]
  found = way(Piece { tile: scramble.tile }, place).pushes
  if place == scramble.home { min(found, scramble.push_count()) } else { found }
}

// A lean that's too long for the bench either way round is made in parts, which count as one push.
fn lean_or_make_room(tile: Tile, push: Push, bench: Bench) -> Advice {
  claim stays_on_bench(result, tile, bench)
  claim result != :unlean and if result is :lean(part) { part.edge == push.edge }

  if push.notches == 0 { panic("the bench has no room for a single notch") }
  if tile.leaned(push) is some(leaned) and bench.holds(leaned) { return :lean(push) }
  if bench.way_to_room(tile, :lean(push)) is some(aside) { return :slide_aside(tile.slid(aside)) }

  turned = tile.turned(:right)
  if bench.way_to_room(turned, :lean(push)) is not none {
    return :turn_aside(turned.slid(bench.way_back_on(turned)))
  }

  lean_or_make_room(tile, Push { ..push, notches: push.notches - push.notches.sign() }, bench)
}

fn turn_or_slide(tile: Tile, place: Tile) -> Advice {
  goal = shapes.footprint(place)
  if shapes.footprint(tile) == goal { return :slide }
  :turn(if shapes.footprint(tile.turned(:left)) == goal { :left } else { :right })
}
