import ./puzzle { Level }
import ./testing/samples { tile_at }
import ./tile { Turn }
import ./figures

const turnings: List<List<Turn>> = [[], [:right], [:right, :right], [:left]]

// A seed only chooses among these, so no deal can find that it has no room.
test "every scramble that a tile can be given has room on the bench" {
  set_time_limit(120s)
  (homes, level) = (each(figures.nine).tiles(), each(Level.all))
  bench = each(Bench.all)
  for home in homes {
    for route in plain_routes(home, homes, level.depth, level.slack) {
      for turns in turnings {
        var scramble = Scramble(home, bench)
        for push in route.pushes { scramble.make(:lean(push)) }
        for turn in turns { scramble.make(:turn(turn)) }
        expect scramble.way_back.all(step => bench.way_back_on(step.from) == Point {})
        expect scramble.push_count() == route.pushes.size
      }
    }
  }
}

test "a tile that no push can give a new shape that fits a shelf is only turned, even for a master" {
  figure = [
    tile_at([(1, 0), (6, 1), (5, 5), (0, 3)]),
    tile_at([(5, 6), (14, 6), (14, 12), (5, 12)]),
    tile_at([(0, 10), (2, 10), (0, 12)]),
  ]

  expect figure.map(tile => is_dealt_leaned(tile, figure)) == [false, false, true]
  expect figure.map(tile => plain_routes(tile, figure, 2, 25).is_empty()) == [true, true, false]
}

test "a tile that has no tidy shape is still dealt leaned" {
  slab = tile_at([(0, 0), (7, 0), (7, 4), (0, 4)])
  routes = plain_routes(slab, [slab], each(1, 2), 25)
  expect not routes.is_empty() and not routes.any(route => is_tidy(route.tile))
}

test "a lean that's taller than the wide bench is made sideways, on both benches" {
  spike = tile_at([(0, 0), (1, 0), (1, 1), (0, 9)])
  var scramble = Scramble(spike, each(Bench.all))
  scramble.follow([Push { edge: 1, notches: -8 }])
  expect scramble.push_count() == 1 and scramble.tile.bounds().width() == 9
}

// Whatever the other parts are, a seed can only choose among these.
fn expect_every_scramble_has_room(home: Tile) {
  // One push may give any shape within 9 by 6. That's written out here, with no thought of room.
  fitting = shapes.exactly_away(home, 1).filter(route => {
    (width, height) = (route.tile.bounds().width(), route.tile.bounds().height())
    (width <= 9 and height <= 6) or (width <= 6 and height <= 9)
  })

  expect new_shapes(home, [home], 1) == fitting
  for route in [Route { tile: home }] + fitting + new_shapes(home, [home], 2) {
    for bench in Bench.all {
      var leaned = Scramble(home, bench)
      leaned.follow(route.pushes)
      expect leaned.push_count() == route.pushes.size
      for turns in turnings {
        var scramble = copy leaned
        for turn in turns { scramble.make(:turn(turn)) }
        expect scramble.way_back.all(step => bench.way_back_on(step.from) == Point {})
      }
    }
  }
}

// Where a tile lies makes no difference, so each of these touches the top and the left. Its least
// corner comes first.
test "every scramble of every tile that the board takes has room on both benches" {
  set_time_limit(10m)
  (width, height) = each((9, 6), (6, 9))
  first = Point { y: each(0..=9) }
  later = List
    .filled_by((width + 1) * (height + 1), i => Point { x: i % (width + 1), y: i / (width + 1) })
    .filter(spot => first.y <= height and first < spot)

  for second in later {
    for third in later {
      for fourth in [first] + later {
        var corners: List<Point> = [first, second, third]
        if fourth != first { corners.push(fourth) }
        if not corners.any(corner => corner.y == 0) { continue }
        expect_every_scramble_has_room(Tile.of(corners) else continue)
      }
    }
  }
}
