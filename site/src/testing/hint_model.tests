// A slow model of the ways to finish a game. It shares nothing with ways.stet or plan.stet, so that
// one slip can't change both.
import ../game { Game, Piece }
import ../grid { Point }
import ../shapes
import ../tile { Tile }

// For each shape that a piece can be given with two more pushes at most, this has the fewest that
// it takes. More leaning on its last edge is free. A lean that goes back past where that push began
// is only free if `may_go_back`.
fn pushes_for_shapes(piece: Piece, may_go_back: Bool) -> Map<List<Point>, Int> {
  last = piece.pushes.last()
  var pushes = Map<List<Point>, Int>()
  lean_on(edit pushes, piece.tile, last?.edge, 0, 2)
  for route in shapes.extended(shapes.Route { tile: piece.tile }) {
    (before, push) = (last else break, route.pushes[0])
    if push.edge != before.edge or push == before.reversed() { continue }
    goes_back = (before.notches + push.notches).sign() != before.notches.sign()
    lean_on(
      edit pushes,
      route.tile,
      push.edge,
      0,
      if goes_back and not may_go_back { 1 } else { 2 },
    )
  }

  pushes
}

fn lean_on(edit pushes: Map<List<Point>, Int>, tile: Tile, last_edge: Int?, spent: Int, most: Int) {
  shape = shapes.shape(tile)
  pushes[shape] = min(pushes.get(shape) else spent, spent)
  if spent == most { return }
  for route in shapes.extended(shapes.Route { tile }) {
    edge: Int = route.pushes[0].edge
    if edge != last_edge { lean_on(edit pushes, route.tile, edge, spent + 1, most) }
  }
}

// Every way to share out the parts that the pushes left cover.
pub fn ways_to_finish(game: Game, may_go_back: Bool) -> List<List<Tile>> {
  var ways: List<(List<Tile>, Int)> = [([], 0)]
  for piece in game.pieces {
    costs = pushes_for_shapes(piece, may_go_back)
    ways = ways.flat_map(((places, spent)) => game.puzzle.homes().filter_map(home => {
      total = spent + (try costs.get(shapes.shape(home)))
      if places.has(home) or total > game.pushes_left() { none } else { (places + [home], total) }
    }))
  }

  ways.map(it => it.0)
}

// How many finished tiles stay, and how many tiles go to their own parts.
pub fn merit(game: Game, places: [Tile]) -> (Int, Int) {
  (tiles, homes) = (game.tiles(), game.puzzle.homes())
  indexes = List.filled_by(places.size, index => index)
  (
    indexes.count(it => tiles[it].corners.sorted() == places[it].corners.sorted()),
    indexes.count(it => places[it] == homes[it]),
  )
}

pub fn is_spoiled(game: Game, index: Int) -> Bool {
  (piece, parts) = (game.pieces[index], game.puzzle.homes().map(shapes.shape))
  last = piece.pushes.last() else return false
  piece.tile.leaned(last.reversed()) is some(before)
    and parts.has(shapes.shape(before))
    and not parts.has(shapes.shape(piece.tile))
}
