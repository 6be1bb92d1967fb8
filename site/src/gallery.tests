import json
import test_tabs { css, open_tab, wait }
import ./notebook { Notebook }
import ./puzzle { Recipe }
import ./testing/games { finished_work }
import ./testing/player { choose, pick_from_menu, press_all, solve_by_keys }
import ./testing/readings { drawn, headline, pushes }
import ./testing/samples { brow }

with test_tabs

test "each level has the seams and the allowance that it promises" {
  tab = open_tab("/")
  choose(tab, "Apprentice", "boat")
  expect pushes(tab) == "8 of 8 pushes left" and tab.count(css(".seams")) == 1
  choose(tab, "Potter", "boat")
  expect pushes(tab) == "7 of 7 pushes left" and tab.count(css(".seams, .part-area")) == 0
  choose(tab, "Master", "boat")
  expect pushes(tab) == "10 of 10 pushes left" and tab.count(css(".seams, .part-area")) == 0
  expect tab.texts(css("#chooser")) == ["Sailboat · Master"]
}

test "each figure keeps its own work, and the page comes back to the last one" {
  tab = open_tab("/")
  press_all(tab, "shift+n e left")
  choose(tab, "Apprentice", "tulip")
  expect tab.count(css(".tile")) == 5 and tab.is_disabled("Undo") and tab.is_disabled("Turn left")
  tab.reload()
  expect headline(tab) == "Lean the tiles until they fill the tulip"
  choose(tab, "Apprentice", "ram")
  expect pushes(tab) == "12 of 13 pushes left"
}

test "keys don't reach the bench while the gallery is open" {
  tab = open_tab("/")
  tab.click(css("#chooser"))
  press_all(tab, "n left escape")
  expect tab.count(css("dialog")) == 0 and tab.is_disabled("Undo")
}

test "a finished figure goes into the gallery, and leads on to the next" {
  tab = open_tab("/")
  choose(tab, "Master", "boat")
  solve_by_keys(tab, Recipe { figure: :boat, level: :master, seed: 2 })
  expect headline(tab) == "You made the sailboat in 10 pushes"
  wait(2s)
  expect tab.texts(css(".farewell button")) == ["Next: Tulip", "Match your score", "Scramble again"]
  tab.click("Next: Tulip")
  expect tab.texts(css("#chooser")) == ["Tulip · Master"] and tab.count(css(".farewell")) == 0
  tab.click(css("#chooser"))
  expect tab.name_of(css("#figure-boat")) == "Sailboat, finished as master"
  expect tab.count(css(".picture")) == 1 and tab.count(css("#figure-boat .slab")) == 5
  expect tab.count(css(".won")) == 1 and tab.count(css("#figure-boat .won:last-child")) == 1
}

test "a finished figure offers the next level up" {
  tab = open_tab("/")
  notebook = Notebook { figure: :fox, latest: [finished_work(:fox, :apprentice)] }
  tab.store(:local, "lean-the-clay", json.encode(notebook), is_heard: false)
  tab.reload()
  wait(2s)
  tab.click("Try it as a potter")
  expect tab.texts(css("#chooser")) == ["Fox · Potter"] and pushes(tab) == "10 of 10 pushes left"
}

test "starting over and scrambling again can both be undone" {
  tab = open_tab("/")
  press_all(tab, "n e left")
  wait(1s)
  worked = drawn(tab, 0)
  command = each("Start over", "New scramble")
  pick_from_menu(tab, command)
  wait(1s)
  expect pushes(tab) == "13 of 13 pushes left"
  expect (drawn(tab, 0) == brow) == (command == "Start over")
  tab.click("Undo")
  wait(1s)
  expect drawn(tab, 0) == worked and pushes(tab) == "12 of 13 pushes left"
}
