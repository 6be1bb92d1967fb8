import test_tabs { BrowserTab, becomes_true, css, open_tab, wait }
import ./grid { Point }
import ./puzzle { Puzzle, Recipe }
import ./testing/player { choose, open_studio, pick_from_menu, press_all }
import ./testing/readings { corners_in, drawn, headline, is_on_bench, pushes }
import ./testing/samples { full_board }
import ./testing/stored { stock }

with test_tabs

fn watch_after_one_push() -> BrowserTab {
  tab = open_tab("/")
  tab.set_frame_rate(4)
  press_all(tab, "n e left")
  pick_from_menu(tab, "Watch the solution")
  tab
}

fn expect_own_game(tab: BrowserTab) {
  wait(40s)
  expect drawn(tab, 0) == "M18,11 15,11 14,9 17,9Z" and pushes(tab) == "12 of 13 pushes left"
}

test "the solution plays to the end within the allowance, and isn't counted as the player's" {
  tab = watch_after_one_push()
  expect pushes(tab) == "13 of 13 pushes left"
  wait(40s)
  expect headline(tab) == "Solved in 10 pushes" and pushes(tab) == "3 of 13 pushes left"
  expect tab.count(css(".picture .slab")) == 10 and tab.count(css(".farewell")) == 0
  tab.click("Back to my tiles")
  expect_own_game(tab)
  tab.click(css("#chooser"))
  expect tab.name_of(css("#figure-ram")) == "Ram’s head"
}

test "keys do nothing during the replay, but for Escape, which stops it" {
  tab = watch_after_one_push()
  wait(3s)
  press_all(tab, "n left ctrl+z h")
  expect headline(tab) == "Here’s the scramble, played backward"
  press_all(tab, "escape")
  expect_own_game(tab)
}

test "choosing another figure stops the replay" {
  tab = watch_after_one_push()
  wait(3s)
  tab.click(css("#chooser"))
  tab.click(css("#figure-boat"))
  wait(40s)
  expect headline(tab) == "Lean the tiles until they fill the sailboat"
  expect tab.count(css(".tile")) == 5
}

test "the replay marks the edge that's held, such as the upright side of a horn" {
  tab = watch_after_one_push()
  expect becomes_true(
    20s,
    () => tab.count(css(".clamp")) == 1 and tab.attribute(css(".clamp"), "d") == "M2.1,3.7 2.1,9.3",
  )
}

// Looks at every tile more often than a move is made, and gives the words at the end.
fn watch_on_bench(width: Int, figure: Str) -> Text {
  tab = open_studio(width, 800)
  choose(tab, "Master", figure)
  pick_from_menu(tab, "Watch the solution")
  for _ in 0..200 {
    count = tab.count(css(".tile.watched"))
    if count == 0 { break }
    for index in 0..count { expect is_on_bench(drawn(tab, index), width) }
    wait(move_time)
  }

  headline(tab)
}

test "the master's ram is solved on the wide bench" {
  set_time_limit(120s)
  expect watch_on_bench(1280, "ram") == "Solved in 20 pushes"
}

test "the master's swallow is solved on a phone's bench" {
  set_time_limit(120s)
  expect watch_on_bench(390, "swallow") == "Solved in 14 pushes"
}

test "the replay draws the tiles as they were dealt, and then every frame in its turn" {
  set_time_limit(120s)
  tab = open_studio()
  choose(tab, "Apprentice", "boat")
  pick_from_menu(tab, "Watch the solution")
  var seen = List<List<List<Point>>>()
  for _ in 0..100 {
    if tab.count(css(".tile.watched")) == 0 { break }
    now = List.filled_by(5, index => corners_in(drawn(tab, index)))
    if seen.last() != now { seen.push(now) }
    wait(move_time)
  }

  puzzle = Puzzle.deal(Recipe { figure: :boat, level: :apprentice, seed: 2 }, :wide)
  games = [Game(puzzle)] + solution.solve(puzzle).frames.map(frame => frame.game)
  expect seen == games.map(game => game.tiles().map(tile => tile.corners))
}

test "the solution of a full board stays on either bench, at each level" {
  set_time_limit(300s)
  width = each(1280, 390)
  tab = open_tab("/")
  tab.set_frame_rate(4)
  tab.resize(width, 800)
  stock(tab, [full_board])
  choose(tab, each("Apprentice", "Potter", "Master"), full_board.code())
  pick_from_menu(tab, "Watch the solution")
  for _ in 0..300 {
    if tab.count(css(".tile.watched")) == 0 { break }
    for index in 0..12 { expect is_on_bench(drawn(tab, index), width) }
    wait(move_time)
  }

  expect headline(tab).starts_with("Solved in ")
}
