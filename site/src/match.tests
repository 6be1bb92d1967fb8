// Matching a score, from the button beside a finished picture.
import json
import test_tabs { BrowserTab, css, open_tab, wait }
import ./figures { Figure }
import ./notebook { Notebook }
import ./player { choose, corners_in, detail, drawn, headline, pushes, solve_by_keys }
import ./puzzle { Level, Recipe }

with test_tabs

// Finishes everyone's first scramble, and waits for the buttons.
fn finish(tab: BrowserTab, figure: Figure, level: Level, spare_pushes: Int) {
  tab.set_frame_rate(4)
  choose(tab, level.title, figure.id())
  solve_by_keys(tab, Recipe { figure, level, seed: 2 }, spare_pushes: spare_pushes)
  wait(2s)
}

// A new scramble's seed is random, so it's read from what the page saved.
fn saved_recipe(tab: BrowserTab) -> Recipe {
  notebook = json.decode<Notebook>(tab.stored(:local, "lean-the-clay") else panic("it isn't saved"))
  notebook.work_on(notebook.figure, notebook.level).recipe
}

fn tiles_shown(tab: BrowserTab) -> List<Text> {
  wait(1s)
  List.filled_by(tab.count(css(".tile")), index => drawn(tab, index))
}

fn stripes_in(tab: BrowserTab, picture: Str) -> List<Text?> {
  List.filled_by(tab.count(css("{picture} .slab")), index => {
    tab.attribute(css("{picture} .slab:nth-child({index + 1}) .grain"), "transform")
  })
}

fn expect_in_gallery(tab: BrowserTab, stripes: [Text?]) {
  tab.click(css("#chooser"))
  expect stripes.size == 10 and stripes_in(tab, "#figure-ram") == stripes
  expect tab.count(css("#figure-ram .won")) == 1
  tab.click("Close")
}

test "a match is a new scramble that allows the win's pushes, and the picture stays in the gallery" {
  set_time_limit(120s)
  tab = open_tab("/")
  first_deal = tiles_shown(tab)
  finish(tab, :ram, :apprentice, 2)
  expect pushes(tab) == "1 of 13 pushes left"
  stripes = stripes_in(tab, "#board")
  tab.click("Match your score")

  tiles = tiles_shown(tab)
  expect tiles.size == 10 and tiles != first_deal
  expect tiles.all(tile => corners_in(tile).all(corner => corner.x < 0 or corner.x > 14))
  expect tab.count(css(".seams")) == 1 and headline(tab) == "Match your score"
  expect detail(tab) == "Tap a tile to begin. The numbers are areas, which a lean never changes."
  expect pushes(tab) == "12 of 12 pushes left" and tab.count(css(".push")) == 12
  expect_in_gallery(tab, stripes)
}

test "winning a match is like any other win, and the next match can be undone and redone" {
  set_time_limit(120s)
  tab = open_tab("/")
  finish(tab, :ram, :apprentice, 2)
  first_stripes = stripes_in(tab, "#board")
  tab.click("Match your score")
  solve_by_keys(tab, saved_recipe(tab), spare_pushes: 1)
  expect headline(tab) == "You made the ram’s head in 11 pushes"
  stripes = stripes_in(tab, "#board")
  expect stripes != first_stripes
  expect_in_gallery(tab, stripes)

  wait(2s)
  tab.click("Match your score")
  tiles = tiles_shown(tab)
  expect pushes(tab) == "11 of 11 pushes left"
  tab.click("Undo")
  expect stripes_in(tab, "#board") == stripes and pushes(tab) == "1 of 12 pushes left"
  tab.click("Redo")
  expect tiles_shown(tab) == tiles and pushes(tab) == "11 of 11 pushes left"
}

test "a win that took the whole allowance is matched too" {
  tab = open_tab("/")
  finish(tab, :tulip, :master, 0)
  expect pushes(tab) == "0 of 10 pushes left"
  tab.click("Match your score")
  expect pushes(tab) == "10 of 10 pushes left" and headline(tab) == "Match your score"
  expect detail(tab) == "Tap a tile to begin. However it leans, its area stays the same."
}
