import ./figures { Figure }
import ./puzzle { Level }
import ./tile { Turn }

const turnings: List<List<Turn>> = [[], [:right], [:right, :right], [:left]]

// A seed only chooses among these, so no deal can find that it has no room.
test "every scramble that a tile can be given has room on the bench" {
  set_time_limit(120s)
  (homes, level) = (each(Figure.all).tiles(), each(Level.all))
  bench = each(Bench.all)
  for home in homes {
    for route in plain_routes(home, homes, level.depth, level.slack) {
      for turns in turnings {
        var scramble = Scramble(home, bench)
        for push in route.pushes { scramble.make(:lean(push)) }
        for turn in turns { scramble.make(:turn(turn)) }
        expect scramble.way_back.all(step => bench.way_back_on(step.from) == Point {})
        expect scramble.push_count() == route.pushes.size
      }
    }
  }
}
