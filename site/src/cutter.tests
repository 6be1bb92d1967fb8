import json
import test_tabs { BrowserTab, css, open_tab }
import ./cabinet { open_house }
import ./cut { bars, house, outlines }
import ./cutting_board { board_with_house, house_shown, open_board, parts_shown }
import ./design { awkward_name, stiff_pair }
import ./grid { points }
import ./player { choose, headline, press_all, pushes, titles }

with test_tabs

// Opens the board with these tiles on it, which is quicker than tapping them out.
fn lay_out(tab: BrowserTab, tiles: Cut) {
  tab.store(:local, "lean-the-clay-sketch", json.encode(Sketch { cut: tiles }))
  open_board(tab)
}

fn keep_as(tab: BrowserTab, name: Str) {
  tab.type("Name", name)
  tab.click("Keep it")
}

test "a figure that's kept is tenth in the gallery, is on the bench, and is off the board" {
  set_time_limit(120s)
  tab = board_with_house()
  keep_as(tab, "  House ")
  expect tab.texts(css("#chooser")) == ["House · Apprentice"] and titles(tab)[9..] == ["House"]
  expect tab.texts(css(".part-area")) == ["24", "16", "2½"] and pushes(tab) == "6 of 6 pushes left"
  open_board(tab)
  expect parts_shown(tab) == [] and tab.value("Name") == "" and tab.is_disabled("Undo")
}

test "keeping a figure again opens the one that's there, with its work" {
  tab = open_house()
  press_all(tab, "n e left up")
  choose(tab, "Apprentice", "fox")
  lay_out(tab, Cut.of(outlines(house.parts).reversed()) else panic("it was refused"))
  keep_as(tab, "House")
  expect pushes(tab) == "5 of 6 pushes left" and titles(tab)[9..] == ["House", "Bars"]
  lay_out(tab, house)
  keep_as(tab, awkward_name)
  expect pushes(tab) == "6 of 6 pushes left" and titles(tab)[9..] == ["House", "Bars", awkward_name]
}

test "the board says why a figure can't be kept" {
  tab = open_tab("/")
  open_board(tab)
  keep_as(tab, "Nothing")
  expect headline(tab) == "A figure needs two tiles or more"
  lay_out(tab, stiff_pair)
  keep_as(tab, "Stiff")
  expect headline(tab) == "A figure needs a tile that can be leaned"
  var mended = stiff_pair
  mended.add(:green, points([(0, 10), (2, 10), (0, 12)]))
  lay_out(tab, mended)
  for name in ["   ", "x".repeat(25)] {
    keep_as(tab, name)
    expect headline(tab) == "A figure needs a name of 1 to 24 characters"
  }

  expect titles(tab).size == 9
  keep_as(tab, "Stiff")
  expect pushes(tab) == "4 of 4 pushes left"
}

test "a cut stays on the board, with its name, if the browser has no room to keep it" {
  tab = open_tab("/")
  lay_out(tab, house)
  tab.type("Name", "House")
  tab.set_storage_full(true)
  tab.click("Keep it")
  expect headline(tab) == "This browser has no room to keep the figure"
  tab.reload()
  expect parts_shown(tab) == house_shown and tab.value("Name") == "House" and titles(tab).size == 9
}

test "a frozen tab that keeps its figure doesn't clear another tab's newer cut" {
  tab = open_tab("/")
  lay_out(tab, house)
  tab.type("Name", "House")
  tab.store(:local, "lean-the-clay-sketch", json.encode(Sketch { cut: bars }), is_heard: false)
  tab.click("Keep it")
  expect titles(tab)[9..] == ["House"]
  open_board(tab)
  expect tab.count(css(".part")) == 4
}
