// Works out a next step from wherever the player has got to, without wasting what they've done.
import ./game { Game, Piece }
import ./shapes
import ./tile { Push, Tile, Turn }

pub type Advice = unlean | lean(Push) | turn(Turn) | slide

// What to do next with one tile, on its way to `place`.
pub data Hint { index: Int, place: Tile, advice: Advice }

// The hint is about the preferred tile if it can be. It's none once every tile is in place.
pub fn next(game: Game, preferred: Int?) -> Hint? {
  // The dashes, which show the tile as it would be after the lean, lie wholly on the bench.
  claim if result is some(hint) and hint.advice is :lean(push) {
    game.pieces[hint.index].tile.leaned(push) is some(dashes) and game.puzzle.bench.holds(dashes)
  }

  places = choose_places(game)
  ways = List.filled_by(places.size, index => way(game.pieces[index], places[index]))
  order = List.filled_by(places.size, index => index).sorted_by(index => index != preferred)

  if ways.sum(it => it.pushes) > game.puzzle.allowance {
    index = try order.first_where(it => ways[it].pushes > fewest_pushes(game, it, places[it]))
    return Hint { index, place: places[index], advice: :unlean }
  }

  index = try order.first_where(it => not lies_on(game.pieces[it].tile, places[it]))
  advice: Advice = if ways[index].first is some(push) {
    :lean(push)
  } else {
    turn_or_slide(game.pieces[index].tile, places[index])
  }

  Hint { index, place: places[index], advice }
}

// A tile that the player has put in another's place, such as the other horn's, can stay there, as
// long as the allowance covers the swap.
fn choose_places(game: Game) -> List<Tile> {
  (tiles, homes) = (game.tiles(), game.puzzle.homes())
  var places = copy homes
  for index, tile in tiles {
    other = places.find_where(place => lies_on(tile, place)) else continue
    if not lies_on(tiles[other], places[other]) { places.swap(index, other) }
  }

  if places == homes { return homes }
  needed = List.filled_by(places.size, index => fewest_pushes(game, index, places[index])).sum()
  if needed <= game.puzzle.allowance { places } else { homes }
}

fn lies_on(tile: Tile, place: Tile) -> Bool { tile.corners.sorted() == place.corners.sorted() }

// `pushes` is what the tile will have cost in all, and `first` is the next one to make, if any.
data Way { pushes: Int, first: Push? = none }

// More pushes than any allowance has.
const no_way = Way { pushes: 1000 }

// The cheapest way to give a piece the shape of a place, with two more pushes at most.
fn way(piece: Piece, place: Tile) -> Way {
  goal = shapes.shape(place)
  if shapes.shape(piece.tile) == goal { return Way { pushes: piece.pushes.size } }

  // If its last push is all that's wrong, no way forward is as good as taking that back.
  if piece.pushes.last() is some(last) and piece.tile.leaned(last.reversed()) is some(before) {
    if shapes.shape(before) == goal { return no_way }
  }

  near_goal = shapes.exactly_away(place, 1).map(route => shapes.shape(route.tile))
  ways = shapes.extended(shapes.Route { tile: piece.tile }).filter_map(route => {
    (push, shape) = (route.pushes[0], shapes.shape(route.tile))
    if push.reversed() == piece.pushes.last() or not (shape == goal or near_goal.has(shape)) {
      return none
    }

    cost = if piece.pushes.last()?.edge == push.edge { 0 } else { 1 }
    still_to_come = if shape == goal { 0 } else { 1 }
    some((piece.pushes.size + cost + still_to_come, still_to_come, push))
  })

  (pushes, _, first) = ways.min_by(it => (it.0, it.1)) else return no_way
  Way { pushes, first }
}

fn fewest_pushes(game: Game, index: Int, place: Tile) -> Int {
  way(Piece { tile: game.puzzle.scrambles[index].tile }, place).pushes
}

fn turn_or_slide(tile: Tile, place: Tile) -> Advice {
  goal = shapes.footprint(place)
  if shapes.footprint(tile) == goal { return :slide }
  :turn(if shapes.footprint(tile.turned(:left)) == goal { :left } else { :right })
}
