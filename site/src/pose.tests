import ./testing/samples { tile_at }
import ./tile { Push }

const square = tile_at([(0, 0), (2, 0), (2, 2), (0, 2)])

test "halfway through a lean, the held edge hasn't moved" {
  leaned = square.leaned(Push { edge: 2, notches: -3 }) else panic("the push was refused")
  halfway =
    Pose.of(Piece { tile: square, turns: 1 }).toward(Pose.of(Piece { tile: leaned, turns: 1 }), 0.5)
  expect drawing.polygon(halfway.corners()) == "M1.5,0 3.5,0 2,2 0,2Z"
}

test "a left turn swings a quarter to the left, and not three to the right" {
  goal = Pose.of(Piece { tile: square.turned(:left), turns: 3 })
  halfway = Pose.of(Piece { tile: square }).toward(goal, 0.5)
  expect drawing.polygon(halfway.corners()) == "M-0.414,1 1,-0.414 2.414,1 1,2.414Z"
}
