// Works out a next step from wherever the player has got to, without wasting what they've done.
import ./bench { Bench }
import ./game { Game, Piece }
import ./shapes
import ./tile { Push, Tile, Turn }

// A tile is slid or turned aside to make room for a lean, and then lies on `spot`.
pub type Advice =
  | unlean
  | slide_aside(spot: Tile)
  | turn_aside(spot: Tile)
  | lean(Push)
  | turn(Turn)
  | slide

// What to do next with one tile, on its way to `place`.
pub data Hint { index: Int, place: Tile, advice: Advice }

// The hint is about the preferred tile if it can be. It's none once every tile is in place.
pub fn next(game: Game, preferred: Int?) -> Hint? {
  claim if result is some(hint) {
    stays_on_bench(hint.advice, game.pieces[hint.index].tile, game.puzzle.bench)
  }

  places = choose_places(game)
  ways = List.filled_by(places.size, index => way(game.pieces[index], places[index]))
  order = List.filled_by(places.size, index => index).sorted_by(index => index != preferred)

  if ways.sum(it => it.pushes) > game.puzzle.allowance {
    index = try order.first_where(it => ways[it].pushes > fewest_pushes(game, it, places[it]))
    return Hint { index, place: places[index], advice: :unlean }
  }

  index = try order.first_where(it => not lies_on(game.pieces[it].tile, places[it]))
  advice: Advice = if ways[index].first is some(push) {
    lean_or_make_room(game.pieces[index].tile, push, game.puzzle.bench)
  } else {
    turn_or_slide(game.pieces[index].tile, places[index])
  }

  Hint { index, place: places[index], advice }
}

// The dashes that show a lean lie wholly on the bench, and so does the outline that makes room.
spec fn stays_on_bench(advice: Advice, tile: Tile, bench: Bench) -> Bool {
  match advice {
    :lean(push) => tile.leaned(push) is some(dashes) and bench.holds(dashes)
    :slide_aside(spot) | :turn_aside(spot) => bench.holds(spot)
    :unlean | :turn(_) | :slide => true
  }
}

// A tile that the player has put in another's place, such as the other horn's, can stay there, as
// long as the allowance covers the swap.
fn choose_places(game: Game) -> List<Tile> {
  (tiles, homes) = (game.tiles(), game.puzzle.homes())
  var places = copy homes
  for index, tile in tiles {
    other = places.find_where(place => lies_on(tile, place)) else continue
    if not lies_on(tiles[other], places[other]) { places.swap(index, other) }
  }

  if places == homes { return homes }
  needed = List.filled_by(places.size, index => fewest_pushes(game, index, places[index])).sum()
  if needed <= game.puzzle.allowance { places } else { homes }
}

fn lies_on(tile: Tile, place: Tile) -> Bool { tile.corners.sorted() == place.corners.sorted() }

// `pushes` is what the tile will have cost in all, and `first` is the next one to make, if any.
data Way { pushes: Int, first: Push? = none }

// More pushes than any allowance has.
const no_way = Way { pushes: 1000 }

// The cheapest way to give a piece the shape of a place, with two more pushes at most.
fn way(piece: Piece, place: Tile) -> Way {
  goal = shapes.shape(place)
  if shapes.shape(piece.tile) == goal { return Way { pushes: piece.pushes.size } }

  // If its last push is all that's wrong, no way forward is as good as taking that back.
  if piece.pushes.last() is some(last) and piece.tile.leaned(last.reversed()) is some(before) {
    if shapes.shape(before) == goal { return no_way }
  }

  near_goal = shapes.exactly_away(place, 1).map(route => shapes.shape(route.tile))
  ways = shapes.extended(shapes.Route { tile: piece.tile }).filter_map(route => {
    (push, shape) = (route.pushes[0], shapes.shape(route.tile))
    if push.reversed() == piece.pushes.last() or not (shape == goal or near_goal.has(shape)) {
      return none
    }

    cost = if piece.pushes.last()?.edge == push.edge { 0 } else { 1 }
    still_to_come = if shape == goal { 0 } else { 1 }
    some((piece.pushes.size + cost + still_to_come, still_to_come, push))
  })

  (pushes, _, first) = ways.min_by(it => (it.0, it.1)) else return no_way
  Way { pushes, first }
}

fn fewest_pushes(game: Game, index: Int, place: Tile) -> Int {
  way(Piece { tile: game.puzzle.scrambles[index].tile }, place).pushes
}

// A lean that's too long for the bench either way round is made in parts, which count as one push.
fn lean_or_make_room(tile: Tile, push: Push, bench: Bench) -> Advice {
  claim stays_on_bench(result, tile, bench)

  if push.notches == 0 { panic("the bench has no room for a single notch") }
  if tile.leaned(push) is some(leaned) and bench.holds(leaned) { return :lean(push) }
  if bench.way_to_room(tile, :lean(push)) is some(aside) { return :slide_aside(tile.slid(aside)) }

  turned = tile.turned(:right)
  if bench.way_to_room(turned, :lean(push)) is not none {
    return :turn_aside(turned.slid(bench.way_back_on(turned)))
  }

  lean_or_make_room(tile, Push { ..push, notches: push.notches - push.notches.sign() }, bench)
}

fn turn_or_slide(tile: Tile, place: Tile) -> Advice {
  goal = shapes.footprint(place)
  if shapes.footprint(tile) == goal { return :slide }
  :turn(if shapes.footprint(tile.turned(:left)) == goal { :left } else { :right })
}
