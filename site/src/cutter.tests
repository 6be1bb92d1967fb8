import json
import test_tabs { BrowserTab, css, open_tab }
import ./cut { saved_parts }
import ./grid { points }
import ./puzzle { Recipe }
import ./testing/cutting { board_with_house }
import ./testing/player {
  choose, open_board, open_house, open_studio, pick_from_card, press_all, solve_by_keys,
}
import ./testing/readings { headline, parts_shown, pushes, titles }
import ./testing/samples { awkward_name, bars, house, house_shown, named, stiff_pair }

with test_tabs

// Opens the board with these tiles on it, which is quicker than tapping them out.
fn lay_out(tab: BrowserTab, tiles: Cut) {
  tab.store(:local, "lean-the-clay-sketch", json.encode(Sketch { cut: tiles }))
  open_board(tab)
}

fn keep_as(tab: BrowserTab, name: Str) {
  tab.type("Name", name)
  tab.click("Keep it")
}

test "a figure that's kept is tenth in the gallery, is on the bench, and is off the board" {
  set_time_limit(120s)
  tab = board_with_house()
  keep_as(tab, "  House ")
  expect tab.texts(css("#chooser")) == ["House · Apprentice"] and titles(tab)[9..] == ["House"]
  expect tab.texts(css(".part-area")) == ["24", "16", "2½"] and pushes(tab) == "6 of 6 pushes left"
  open_board(tab)
  expect parts_shown(tab) == [] and tab.value("Name") == "" and tab.is_disabled("Undo")
}

test "keeping a figure again opens the one that's there, with its work" {
  tab = open_house()
  press_all(tab, "n e left up")
  choose(tab, "Apprentice", "fox")
  lay_out(tab, Cut.of(saved_parts(house.parts).reversed()) else panic("it was refused"))
  keep_as(tab, "House")
  expect pushes(tab) == "5 of 6 pushes left" and titles(tab)[9..] == ["House", "Bars"]
  lay_out(tab, house)
  keep_as(tab, awkward_name)
  expect pushes(tab) == "6 of 6 pushes left" and titles(tab)[9..] == ["House", "Bars", awkward_name]
}

test "the board says why a figure can't be kept" {
  tab = open_tab("/")
  open_board(tab)
  keep_as(tab, "Nothing")
  expect headline(tab) == "A figure needs two tiles or more"
  lay_out(tab, stiff_pair)
  keep_as(tab, "Stiff")
  expect headline(tab) == "A figure needs a tile that can be leaned"
  var mended = stiff_pair
  mended.add(:green, points([(0, 10), (2, 10), (0, 12)]))
  lay_out(tab, mended)
  for name in ["   ", "x".repeat(25)] {
    keep_as(tab, name)
    expect headline(tab) == "A figure needs a name of 1 to 24 characters"
  }

  expect titles(tab).size == 9
  keep_as(tab, "Stiff")
  expect pushes(tab) == "4 of 4 pushes left"
}

test "a cut stays on the board, with its name, if the browser has no room to keep it" {
  tab = open_tab("/")
  lay_out(tab, house)
  tab.type("Name", "House")
  tab.set_storage_full(true)
  tab.click("Keep it")
  expect headline(tab) == "This browser has no room to keep the figure"
  tab.reload()
  expect parts_shown(tab) == house_shown and tab.value("Name") == "House" and titles(tab).size == 9
}

test "a copy asks before it replaces an unfinished cut, even one that this tab missed" {
  tab = open_house()
  pick_from_card(tab, "House", "Cut a copy")
  expect parts_shown(tab) == house_shown and tab.count(css("dialog")) == 0
  tab.click("Undo")
  tab.store(
    :local,
    "lean-the-clay-sketch",
    json.encode(Sketch { cut: bars }),
    is_heard: each(true, false),
  )
  pick_from_card(tab, "Sailboat", "Cut a copy")
  expect tab.is_visible("Replace your unfinished cut?")
  tab.click("Cancel")
  tab.click("Close")
  expect tab.count(css(".part")) == 4 and tab.is_disabled("Redo")
  pick_from_card(tab, "Sailboat", "Cut a copy")
  tab.click("Replace")
  expect tab.count(css(".part")) == 5 and parts_shown(tab)[0] == "blue M7,0 10,0 7,2Z"
  expect tab.count(css("dialog")) == 0
  tab.click("Undo")
  expect tab.count(css(".part")) == 4
}

test "two tabs each keep a figure, and one deletes what the other is playing" {
  set_time_limit(120s)
  (first, second) = (open_tab("/"), open_tab("/"))
  for tab in [first, second] { tab.set_frame_rate(4) }
  pick_from_card(first, "Ram’s head", "Cut a copy")
  expect first.count(css(".part")) == 10 and first.count(css(".markings, .paint")) == 0
  keep_as(first, "Ram")
  lay_out(second, house)
  keep_as(second, "House")
  for tab in [first, second] { expect titles(tab)[9..] == ["Ram", "House"] }

  ram = named("Ram", Cut.of(saved_parts(Figure.ram.parts())) else panic("it was refused"))
  solve_by_keys(first, Recipe { figure: :kept(ram), level: :apprentice, seed: 2 })
  expect headline(first) == "You made Ram in 10 pushes"
    and first.attribute(css(".paint"), "d") == ""

  press_all(second, "n e left up")
  pick_from_card(first, "House", "Delete")
  first.click("Delete")
  expect first.texts(css(".figure .title"))[9..] == ["Ram"]
  expect first.count(css(".won")) == 1 and first.count(css("#figure-{ram.code()} .won")) == 1
  expect second.texts(css("#chooser")) == ["Ram’s head · Apprentice"]
  press_all(second, "n left")
  first.reload()
  for tab in [first, second] { expect titles(tab)[9..] == ["Ram"] }
}

test "a frozen tab that keeps its figure doesn't clear another tab's newer cut" {
  tab = open_tab("/")
  lay_out(tab, house)
  tab.type("Name", "House")
  tab.store(:local, "lean-the-clay-sketch", json.encode(Sketch { cut: bars }), is_heard: false)
  tab.click("Keep it")
  expect titles(tab)[9..] == ["House"]
  open_board(tab)
  expect tab.count(css(".part")) == 4
}

test "cutting goes on when the browser has no room to save it" {
  tab = open_tab("/")
  tab.set_storage_full(true)
  open_board(tab)
  press_all(tab, "enter right enter down enter left up enter")
  expect parts_shown(tab) == ["red M7,6 8,6 8,7Z"]
}

test "clicking about at random on the board never breaks the page" {
  set_time_limit(120s)
  tab = open_house()
  lay_out(tab, house)
  expect tab.run_random_steps(100) succeeds
}

test "the board and its controls fit the window, and stay still as the coach talks" {
  set_time_limit(120s)
  (width, height) = each((320, 568), (390, 800), (568, 340), (820, 1180), (1280, 800))
  tab = open_studio(width, height)
  lay_out(tab, stiff_pair)
  boxes = tab.bounding_boxes(css("#squares, .panel button, .panel input"))
  expect boxes.all(box => box.x + box.width <= F64(width) and box.y + box.height <= F64(height))
  tab.click("Keep it")
  expect tab.bounding_boxes(css("#squares, .panel button, .panel input")) == boxes
  words = tab.bounding_boxes(css("#headline, #detail"))
  expect not words.any(line => boxes.any(box => box.overlaps(line)))
}

test "after Cut a copy, the keys work on the board" {
  tab = open_house()
  for title in ["House", "Sailboat"] {
    pick_from_card(tab, title, "Cut a copy")
    if title == "Sailboat" { tab.click("Replace") }
    press_all(tab, "up enter down down space")
    expect headline(tab) == "2 corners so far" and tab.count(css("dialog")) == 0
  }
}

test "an unfinished cut that an earlier version saved still opens" {
  tab = open_tab("/")
  old_sketch = `{"cut":[{"clay":"brown","corners":[{"x":3,"y":6},{"x":7,"y":2},{"x":11,"y":6}]}],`
    + `"corners":[{"x":0,"y":0}],"clay":"red","name":"House"}`
  tab.store(:local, "lean-the-clay-sketch", old_sketch)
  open_board(tab)
  expect parts_shown(tab) == ["brown M3,6 7,2 11,6Z"] and tab.count(css(".corner")) == 1
  expect tab.value("Name") == "House"
}
