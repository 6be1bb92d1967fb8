// Plays a game through its rules, with no page.
import ../figures { Figure }
import ../game { Game, Piece }
import ../hints { Hint }
import ../notebook { Work }
import ../puzzle { Level, Puzzle, Recipe }
import ../shapes
import ../solution
import ../tile { Push, Tile }
import ../ways { Goal, Outlook, Way }

// Everyone's first scramble, finished by its solution.
pub fn finished_work(figure: Figure, level: Level) -> Work {
  Work.of(solution.solve(Puzzle.deal(Recipe { figure, level, seed: 2 }, :wide)).end)
}

pub fn cheapest_way(piece: Piece, place: Tile) -> Way? { Outlook(piece).way_to(Goal(place)) }

// Pushes, turns and slides a tile onto any place that it can reach.
pub fn lead_to(edit game: Game, index: Int, place: Tile) {
  for _ in 0..2 {
    some(:lean(push)) = cheapest_way(game.pieces[index], place)?.start else break
    game.play(index, :lean(push))
  }

  for _ in 0..3 {
    if shapes.footprint(game.pieces[index].tile) != shapes.footprint(place) {
      game.play(index, :turn(:right))
    }
  }

  game.play(index, :slide(place.bounds().low.minus(game.pieces[index].tile.bounds().low)))
}

// Puts a tile on a place by the fewest pushes, without the hints' own search. It's left where it is
// if that takes more than three, or more than the allowance has.
pub fn force_to(edit game: Game, index: Int, place: Tile) {
  for depth in 0..=3 {
    routes = shapes.exactly_away(game.pieces[index].tile, depth)
    route = routes.first_where(it => shapes.shape(it.tile) == shapes.shape(place)) else continue
    if depth > game.pushes_left() { return }
    for push in route.pushes { game.play(index, :lean(push)) }
    return lead_to(edit game, index, place)
  }
}

// The master's first scramble, finished with two tiles in each other's places.
pub fn won_by_swap(figure: Figure, index: Int, twin: Int) -> Game {
  var game = Game(Puzzle.deal(Recipe { figure, level: :master, seed: 2 }, :wide))
  var places = game.puzzle.homes()
  places.swap(index, twin)
  for at, place in places { force_to(edit game, at, place) }
  game
}

// Makes the move as the studio would. What a hint marks has to be where the tile ends up, so only a
// move that has no mark may be slid back on.
pub fn follow(edit game: Game, hint: Hint) {
  low = game.pieces[hint.index].tile.bounds().low
  match hint.advice {
    :unlean => {
      expect not game.pieces[hint.index].pushes.is_empty()
      game.unlean(hint.index)
      game.keep_on_bench(hint.index)
    }
    :slide_aside(spot) => {
      expect game.play(hint.index, :slide(spot.bounds().low.minus(low)))
      expect game.pieces[hint.index].tile == spot
    }
    :turn_aside(spot) => {
      expect game.play(hint.index, :turn(:right))
      game.keep_on_bench(hint.index)
      expect game.pieces[hint.index].tile == spot
    }
    :lean(push) => expect game.play(hint.index, :lean(push))
    :turn(turn) => {
      expect game.play(hint.index, :turn(turn))
      game.keep_on_bench(hint.index)
    }
    :slide => expect game.play(hint.index, :slide(hint.place.bounds().low.minus(low)))
  }

  expect [hint.place, game.pieces[hint.index].tile].all(tile => game.puzzle.bench.holds(tile))
}

pub fn follow_to_the_end(edit game: Game) {
  for _ in 0..100 { follow(edit game, hints.next(game, none) else break) }
  expect game.is_solved()
}

// With keys a lean goes a notch at a time, and the hint is worked out again after each.
pub fn follow_by_notches(edit game: Game) {
  var followed: Int? = none
  for _ in 0..300 {
    var hint = hints.next(game, followed) else break
    if hint.advice is :lean(push) {
      hint.advice = :lean(Push { ..push, notches: push.notches.sign() })
    }

    follow(edit game, hint)
    followed = hint.index
  }

  expect game.is_solved()
}
