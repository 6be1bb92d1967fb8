// Single cases. hint_rules.tests tries the rules on many games.
import ./design { Design }
import ./figures { Figure }
import ./grid { Point }
import ./notebook { Placement, Work }
import ./puzzle { Level, Puzzle, Recipe }
import ./testing/games {
  cheapest_way, follow, follow_by_notches, follow_to_the_end, lead_to, won_by_swap,
}
import ./testing/muddles { after_deeds }
import ./testing/samples { bars, named }

fn ram(level: Level) -> Game {
  Game(Puzzle.deal(Recipe { figure: :ram, level, seed: 2 }, :wide))
}

test "a tile in its mirror image's place is left there" {
  var game = ram(:apprentice)
  game.play(0, :lean(Push { edge: 0, notches: -2 }))
  game.play(0, :slide(Point { x: -8, y: -9 }))
  homes = game.puzzle.homes()
  expect lies_on(game.pieces[0].tile, homes[5])
  expect next(game, 0)?.index == 1 and next(game, 5)?.place == homes[0]
  follow_to_the_end(edit game)
  expect lies_on(game.pieces[0].tile, homes[5])
}

test "a lean that hasn't gone far enough is carried on, and not taken back" {
  var game = ram(:apprentice)
  game.play(0, :lean(Push { edge: 0, notches: 1 }))
  expect next(game, 0)?.advice == :lean(Push { edge: 0, notches: 1 })
}

test "a master who has wasted a push is told to take it back, whichever tile is asked about" {
  var game = ram(:master)
  for edge in 0..3 {
    game.play(0, :lean(Push { edge, notches: if edge == 1 { -1 } else { 1 } }))
  }

  expect game.pushes_used() == 3
  expect next(game, 4) is some(Hint { index: 0, advice: :unlean, .. })
}

test "hints don't go round in circles when a tile's last push spoiled its shape" {
  recipe = Recipe { figure: :swan, level: :apprentice, seed: 23 }
  var game = after_deeds(recipe, [(5, :lean(0, 6)), (5, :lean(1, 1)), (5, :lean(0, 4))])
  follow_to_the_end(edit game)
}

test "a lean that's too long for the bench either way round is made in two parts, for no more" {
  recipe = Recipe { figure: :swan, level: :apprentice, seed: 2 }
  var game = after_deeds(recipe, [(1, :lean(0, 1)), (1, :lean(1, 1)), (1, :lean(3, -5))])
  expect cheapest_way(game.pieces[1], game.puzzle.homes()[1])?.start
    == :lean(Push { edge: 3, notches: 9 })
  var notches = List<Int>()
  for _ in 0..8 {
    hint = next(game, 1) else break
    if hint.index != 1 { break }
    if hint.advice is :lean(push) and push.edge == 3 { notches.push(push.notches) }
    follow(edit game, hint)
  }

  expect notches.size == 2 and notches.sum() == 9 and game.pushes_used() == 4
  expect lies_on(game.pieces[1].tile, game.puzzle.homes()[1])
}

test "a tile in another's place is moved on, if the allowance doesn't cover the swap" {
  var game = Game(Puzzle.deal(Recipe { figure: :rooster, level: :master, seed: 1 }, :wide))
  homes = game.puzzle.homes()
  lead_to(edit game, 1, homes[0])
  expect lies_on(game.pieces[1].tile, homes[0])
  expect next(game, 1)?.place == homes[1]
  follow_to_the_end(edit game)
  expect lies_on(game.pieces[0].tile, homes[0]) and lies_on(game.pieces[1].tile, homes[1])
}

test "a finished tile isn't unleaned for another tile's mistakes" {
  var game = ram(:apprentice)
  home = game.puzzle.homes()[0]

  // The brow gets home in two pushes, which leaves two of the apprentice's three spare ones.
  game.play(0, :lean(Push { edge: 0, notches: 1 }))
  game.play(0, :lean(Push { edge: 2, notches: 1 }))
  lead_to(edit game, 0, home)
  expect lies_on(game.pieces[0].tile, home) and game.pushes_used() == 2

  game.play(2, :lean(Push { edge: 0, notches: 1 }))
  game.play(2, :lean(Push { edge: 1, notches: 1 }))
  expect next(game, none) is some(Hint { index: 2, advice: :unlean, .. })
}

test "a swap can win in fewer pushes than a scramble takes, and the hints still finish its match" {
  (figure, index, twin, score) = each((Figure.rooster, 0, 1, 13), (Figure.cat, 3, 6, 15))
  won = won_by_swap(figure, index, twin)
  expect won.is_solved() and won.pushes_used() == score

  var game =
    Game(Puzzle.deal(Recipe { figure, level: :master, seed: u32(each(0..3)), score }, :wide))
  expect game.pushes_left() == score + 1
  follow_to_the_end(edit game)
}

test "any bar may fill any side" {
  recipe = Recipe { figure: :kept(named("Bars", bars)), level: :potter, seed: 2 }
  var game = Game(Puzzle.deal(recipe, :wide))
  (homes, shift) = (game.puzzle.homes(), each(1..4))
  for index in 0..4 { lead_to(edit game, index, homes[(index + shift) % 4]) }
  expect game.is_solved()
}

test "a tile that has its twin's shape isn't unleaned for another tile's waste" {
  var game = Game(Puzzle.deal(Recipe { figure: :fox, level: :master, seed: 2 }, :wide))
  lead_to(edit game, 0, game.puzzle.homes()[4])
  game.play(0, :slide(Point { y: 1 }))
  for edge in 0..3 { game.play(1, :lean(Push { edge, notches: 1 })) }
  expect next(game, 0) is some(Hint { index: 1, advice: :unlean, .. })
}

test "a push that spoiled a part's shape is taken back, though there are pushes to spare" {
  var game = ram(:apprentice)
  lead_to(edit game, 0, game.puzzle.homes()[0])
  game.play(0, :lean(Push { edge: 1, notches: 1 }))
  expect game.pushes_used() == 2
  expect next(game, none) is some(Hint { index: 0, advice: :unlean, .. })
}

test "hints don't go round in circles for a lean that goes back past where its push began" {
  design = Design.from_code("042308253723467558235a896c23a8e5b95477696e73d11695a9")
    else panic("the code is damaged")
  placements: List<Placement> = [
    Placement { pushes: [], turns: 0, corner: Point { x: -5, y: 7 } },
    Placement { pushes: [Push { edge: 0, notches: -1 }], turns: 0, corner: Point { x: 5, y: 10 } },
    Placement { pushes: [Push { edge: 0, notches: -1 }], turns: 2, corner: Point { x: 3, y: 7 } },
    Placement {
      pushes: [Push { edge: 1, notches: -1 }, Push { edge: 2, notches: -2 }],
      turns: 0,
      corner: Point { x: 4, y: 6 },
    },
  ]

  recipe = Recipe { figure: :kept(design), level: :apprentice, seed: 3489381573 }
  var game = Work { recipe, placements }.resume(:wide)
  follow_by_notches(edit game)
}

test "of two tiles with the same waste, the one that's asked about is unleaned" {
  var game = ram(:apprentice)
  for index in [0, 5] {
    game.play(index, :lean(Push { edge: 0, notches: 1 }))
    game.play(index, :lean(Push { edge: 1, notches: 1 }))
  }

  asked = each(0, 5)
  expect next(game, asked) is some(hint) and hint.index == asked and hint.advice == :unlean
}
