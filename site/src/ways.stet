// How few pushes give a tile the shape of a part, looking two pushes ahead.
import ./game { Piece }
import ./grid { Point }
import ./shapes { Route }
import ./tile { Push, Tile }

// What a way starts with. It's `nothing` if the tile has the shape already.
pub type Start = nothing | lean(Push) | unlean

// `pushes` is what the tile will have cost in all, and `leans` are still to come. A way `goes_back`
// if it starts by leaning back past where the tile's last push began, and two more pushes follow.
// It's a last resort, since it's out of sight from halfway, where keys would stop.
pub data Way { pushes: Int, leans: Int = 0, start: Start = :nothing, goes_back: Bool = false }

// Unless it starts by unleaning, a way takes nothing back, and counts a first lean on a new edge.
pub spec fn is_way_for(piece: Piece, way: Way) -> Bool {
  match way.start {
    :unlean => way.pushes == piece.pushes.size - 1
    :lean(push) if piece.pushes.last()?.edge != push.edge => way.pushes > piece.pushes.size
    else => way.pushes >= piece.pushes.size
  }
}

// The piece's way to each goal, if it has one. If its last push spoiled a goal's shape, the way
// there is just to take that back.
pub fn ways_to(piece: Piece, goals: [Goal]) -> List<Way?> {
  claim result.size == goals.size
  claim every found in result {
    if found is some(way) { is_way_for(piece, way) }
  }

  (outlook, spoiled) = (Outlook(piece), spoiled_shape(piece, goals))
  goals.map(goal => {
    if goal.shape == spoiled {
      return some(Way { pushes: piece.pushes.size - 1, start: :unlean })
    }

    outlook.way_to(goal)
  })
}

// The shape that a tile had before its last push, if that left it with no part's shape.
fn spoiled_shape(piece: Piece, goals: [Goal]) -> List<Point>? {
  shape = shapes.shape(piece.tile)
  if goals.any(goal => goal.shape == shape) { return none }
  shapes.shape(try piece.tile.leaned((try piece.pushes.last()).reversed()))
}

// A part's shape, and those that are one push from it.
pub type Goal { shape: List<Point>, near: Set<List<Point>> }

pub fn Goal.new(part: Tile) -> Goal {
  near = shapes.extended(Route { tile: part }).map(route => shapes.shape(route.tile))
  Goal { shape: shapes.shape(part), near: Set.of(near) }
}

// A shape on the way. It `is_pushed` if it took a push, and `first` is the lean that it starts
// with.
data Stop { shape: List<Point>, first: Push, leans: Int, is_pushed: Bool }

// The shapes that a piece can take for one more push at most, the cheapest and gentlest first.
pub type Outlook { pub readonly piece: Piece, shape: List<Point>, stops: List<Stop> }
  claim every stop in @stops {
    stop.is_pushed or @piece.pushes.last()?.edge == stop.first.edge
  }

pub fn Outlook.new(piece: Piece) -> Outlook {
  claim result.piece == piece

  last = piece.pushes.last()
  routes = shapes.extended(Route { tile: piece.tile })

  // More leaning on the last edge is the same push, so it's free, unless it takes that push back.
  free = routes
    .filter(route => route.pushes[0].edge == last?.edge and route.pushes[0].reversed() != last)
    .sorted_by(route => goes_back(piece, route.pushes[0]))

  var stops = free.map(route => stop_at(route, false)), seen = Set<List<Point>>()
  for route in routes + free.flat_map(shapes.extended) {
    if route.pushes.last()?.edge == last?.edge { continue }
    stop = stop_at(route, true)
    if seen.add(stop.shape) { stops.push(stop) }
  }

  Outlook { piece, shape: shapes.shape(piece.tile), stops }
}

fn stop_at(route: Route, is_pushed: Bool) -> Stop {
  Stop {
    shape: shapes.shape(route.tile),
    first: route.pushes[0],
    leans: route.pushes.size,
    is_pushed,
  }
}

fn goes_back(piece: Piece, push: Push) -> Bool {
  piece.pushes.last() is some(last)
    and last.edge == push.edge
    and (last.notches + push.notches).sign() != last.notches.sign()
}

// The cheapest way that takes nothing back, and needs two more pushes at most.
pub fn Outlook.way_to(self, goal: Goal) -> Way? {
  claim if result is some(way) { way.start != :unlean and is_way_for(@piece, way) }

  spent = @piece.pushes.size
  if @shape == goal.shape { return Way { pushes: spent } }
  ways = @stops.filter_map(stop => {
    way = Way {
      pushes: spent + if stop.is_pushed { 1 } else { 0 },
      leans: stop.leans,
      start: :lean(stop.first),
    }

    if stop.shape == goal.shape { return some(way) }
    if not stop.is_pushed or not goal.near.has(stop.shape) { return none }
    Way {
      ..way,
      pushes: spent + 2,
      leans: stop.leans + 1,
      goes_back: goes_back(@piece, stop.first),
    }
  })

  ways.min_by(way => (way.goes_back, way.pushes, way.leans))
}
