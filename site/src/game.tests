import ./grid { Point }
import ./puzzle { Recipe }
import ./shapes
import ./solution

// The boat has five tiles, so a potter has seven pushes.
fn new_game() -> Game {
  Game(Puzzle.deal(Recipe { figure: :boat, level: :potter, seed: 0 }, :wide))
}

fn lean(edge: Int, notches: Int) -> Move { :lean(Push { edge, notches }) }

test "slides and turns are free, and a lean costs one push however far it goes" {
  var game = new_game()
  expect game.play(3, :slide(Point { x: 2 })) and game.play(3, :turn(:left))
  expect game.pushes_left() == 7 and game.pieces[3].turns == 3
  expect game.play(3, lean(0, 2))
  expect game.pushes_left() == 6
}

test "leaning on the same edge again is the same push, and leaning back returns it" {
  var game = new_game()
  game.play(3, lean(0, 1))
  game.play(0, lean(0, 1))
  game.play(3, lean(0, 1))
  expect game.pushes_used() == 2 and game.pieces[3].pushes == [Push { edge: 0, notches: 2 }]
  game.play(3, lean(0, -2))
  expect game.pushes_used() == 1 and game.pieces[3] == new_game().pieces[3]
}

test "a lean of no notches costs nothing" {
  var game = new_game()
  game.play(3, lean(0, 0))
  expect game == new_game()
}

test "with no pushes left, a tile leans only on its last edge, until a push is taken back" {
  var game = new_game()
  for index in 0..5 { expect game.play(index, lean(0, 1)) }
  for index in 0..2 { expect game.play(index, lean(1, 1)) }
  expect game.pushes_left() == 0
  expect not game.play(3, lean(1, 1))
  expect game.play(3, lean(0, -2))
  game.unlean(0)
  expect game.play(3, lean(1, 1))
}

test "a push can be taken back after the tile has been turned" {
  var game = new_game()
  game.play(3, lean(1, 1))
  game.play(3, :turn(:right))
  game.unlean(3)
  only_turned = new_game().pieces[3].tile.turned(:right)
  expect shapes.footprint(game.pieces[3].tile) == shapes.footprint(only_turned)
  expect game.pushes_used() == 0
}

test "a tile that hangs over the edge is slid back just far enough" {
  var game = new_game()
  game.play(0, :slide(Point { x: 90, y: -90 }))
  game.keep_on_bench(0)
  box = game.pieces[0].tile.bounds()
  expect (box.high.x, box.low.y) == (24, -2)
}

test "a game is won by the figure's own cut, and not while one tile is a square out of place" {
  var game = solution.solve(new_game().puzzle).end
  expect game.is_solved()
  game.play(each(0..5), :slide(each(Point { x: 1 }, Point { y: -1 })))
  expect not game.is_solved()
}
