import random
import ./testing/generators { random_tile }

test "a route is extended by every push that its tile can take" (luck: u32) {
  var rng = random.new(luck)
  tile = random_tile(edit rng)
  pushes = List.filled_by(4 * 199, i => Push { edge: i % 4, notches: i / 4 - 99 })
  possible = pushes.filter(push => push.notches != 0 and tile.leaned(push) is not none)
  expect extended(Route { tile }).map(route => route.pushes[0])
    == possible.sorted_by(push => (push.notches.abs(), push.edge, push.notches < 0))
}
