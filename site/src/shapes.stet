// What tiles look like, wherever they lie and whichever way they're turned.
import ./grid { Bounds, Point }
import ./tile { Push, Tile, max_span }

// Two tiles have the same footprint if a slide takes one onto the other.
pub fn footprint(tile: Tile) -> List<Point> {
  low = tile.bounds().low
  tile.corners.map(corner => corner.minus(low)).sorted()
}

// Two tiles have the same shape if turns and a slide take one onto the other.
pub fn shape(tile: Tile) -> List<Point> {
  var turned = tile, least = footprint(tile)
  for _ in 0..3 {
    turned = turned.turned(:right)
    least = min(least, footprint(turned))
  }

  least
}

// Within 9 by 6 squares, either way up, which is as much as a shelf can take.
pub fn fits_shelf(box: Bounds) -> Bool {
  max(box.width(), box.height()) <= 9 and min(box.width(), box.height()) <= 6
}

// Some pushes, and the tile that they end with.
pub data Route { pushes: List<Push> = [], tile: Tile }

// A route to each shape that takes just this many pushes to reach, and can't be reached in fewer.
pub fn exactly_away(tile: Tile, depth: Int) -> List<Route> {
  var seen = Set.of([shape(tile)]), routes: List<Route> = [Route { tile }]
  for _ in 0..depth {
    routes = routes.flat_map(extended).filter(route => seen.add(shape(route.tile)))
  }

  routes
}

// Every way to add one more push, the gentlest first. A notch moves some corner by at least a grid
// square, so no push is longer than from one extreme of the span to the other.
pub fn extended(route: Route) -> List<Route> {
  var longer = List<Route>()

  // Once a push stretches the tile too far, so does any longer one in that direction.
  var is_spent = [false; 8]
  for distance in 1..=2 * max_span {
    for edge in 0..route.tile.corners.size {
      for side, notches in [distance, -distance] {
        if is_spent[2 * edge + side] { continue }
        push = Push { edge, notches }
        tile = route.tile.leaned(push) else {
          is_spent[2 * edge + side] = true
          continue
        }

        longer.push(Route { pushes: route.pushes + [push], tile })
      }
    }
  }

  longer
}

// This is least for squares and blunt triangles that sit straight on the grid.
pub fn slant(tile: Tile) -> Int {
  box = tile.bounds()
  3 * box.width() * box.height() + tile.edges().sum(edge => {
    way = edge.to.minus(edge.from)
    way.dot(way) + if way.x == 0 or way.y == 0 { 0 } else { 6 }
  })
}
