// Matching a score, from the button beside a finished picture.
import json
import test_tabs { BrowserTab, css, open_tab, wait }
import ./figures { Figure }
import ./grid { Point }
import ./notebook { Notebook, Work }
import ./puzzle { Level, Recipe }
import ./shapes
import ./testing/follower { finish_by_hints }
import ./testing/games { won_by_swap }
import ./testing/player { choose, open_house, pick_from_menu, press_all, solve_by_keys }
import ./testing/readings { corners_in, detail, headline, pushes, tiles_shown }
import ./testing/samples { house_design }
import ./tile { Tile }

with test_tabs

// Finishes everyone's first scramble, and waits for the buttons.
fn finish(tab: BrowserTab, figure: Figure, level: Level, spare_pushes: Int) {
  tab.set_frame_rate(4)
  choose(tab, level.title, figure.id())
  solve_by_keys(tab, Recipe { figure, level, seed: 2 }, spare_pushes: spare_pushes)
  wait(2s)
}

// A new scramble's seed is random, so it's read from what the page saved.
fn saved_recipe(tab: BrowserTab) -> Recipe {
  notebook = json.decode<Notebook>(tab.stored(:local, "lean-the-clay") else panic("it isn't saved"))
  notebook.work_on(notebook.figure, notebook.level).recipe
}

fn stripes_in(tab: BrowserTab, picture: Str) -> List<Text?> {
  List.filled_by(tab.count(css("{picture} .slab")), index => {
    tab.attribute(css("{picture} .slab:nth-child({index + 1}) .grain"), "transform")
  })
}

fn expect_in_gallery(tab: BrowserTab, stripes: [Text?]) {
  tab.click(css("#chooser"))
  expect stripes.size == 10 and stripes_in(tab, "#figure-ram") == stripes
  expect tab.count(css("#figure-ram .won")) == 1
  tab.click("Close")
}

test "a match is a new scramble that allows the win's pushes, and the picture stays in the gallery" {
  set_time_limit(120s)
  tab = open_tab("/")
  first_deal = tiles_shown(tab)
  finish(tab, :ram, :apprentice, 2)
  expect pushes(tab) == "1 of 13 pushes left"
  stripes = stripes_in(tab, "#board")
  tab.click("Match your score")

  tiles = tiles_shown(tab)
  expect tiles.size == 10 and tiles != first_deal
  expect tiles.all(tile => corners_in(tile).all(corner => corner.x < 0 or corner.x > 14))
  expect tab.count(css(".seams")) == 1 and headline(tab) == "Match your score"
  expect detail(tab) == "Tap a tile to begin. The numbers are areas, which a lean never changes."
  expect pushes(tab) == "12 of 12 pushes left" and tab.count(css(".push")) == 12
  expect_in_gallery(tab, stripes)
}

test "winning a match is like any other win, and the next match can be undone and redone" {
  set_time_limit(120s)
  tab = open_tab("/")
  finish(tab, :ram, :apprentice, 2)
  first_stripes = stripes_in(tab, "#board")
  tab.click("Match your score")
  solve_by_keys(tab, saved_recipe(tab), spare_pushes: 1)
  expect headline(tab) == "You made the ram’s head in 11 pushes"
  stripes = stripes_in(tab, "#board")
  expect stripes != first_stripes
  expect_in_gallery(tab, stripes)

  wait(2s)
  tab.click("Match your score")
  tiles = tiles_shown(tab)
  expect pushes(tab) == "11 of 11 pushes left"
  tab.click("Undo")
  expect stripes_in(tab, "#board") == stripes and pushes(tab) == "1 of 12 pushes left"
  tab.click("Redo")
  expect tiles_shown(tab) == tiles and pushes(tab) == "11 of 11 pushes left"
}

test "a win that took the whole allowance is matched too" {
  tab = open_tab("/")
  finish(tab, :tulip, :master, 0)
  expect pushes(tab) == "0 of 10 pushes left"
  tab.click("Match your score")
  expect pushes(tab) == "10 of 10 pushes left" and headline(tab) == "Match your score"
  expect detail(tab) == "Tap a tile to begin. However it leans, its area stays the same."
}

// The potter's sailboat is finished in 6 pushes, and two of its match's have been made.
fn open_boat_match() -> BrowserTab {
  tab = open_tab("/")
  finish(tab, :boat, :potter, 1)
  expect pushes(tab) == "1 of 7 pushes left"
  tab.click("Match your score")
  press_all(tab, "n e left up up n e left up up escape escape")
  tab
}

fn footprints(paths: [Text]) -> List<List<Point>> {
  paths.map(path => shapes.footprint(Tile.of(corners_in(path)) else panic("it isn't a tile")))
}

test "a match outlasts a reload, a visit, a second tab and a turn of the screen" {
  set_time_limit(120s)
  tab = open_boat_match()
  tiles = tiles_shown(tab)
  expect tiles.size == 5 and pushes(tab) == "4 of 6 pushes left"
  tab.reload()
  expect tiles_shown(tab) == tiles and pushes(tab) == "4 of 6 pushes left"
  choose(tab, "Potter", "fox")
  expect pushes(tab) == "10 of 10 pushes left"
  choose(tab, "Potter", "boat")
  expect tiles_shown(tab) == tiles and pushes(tab) == "4 of 6 pushes left"
  second = open_tab("/")
  expect tiles_shown(second) == tiles and pushes(second) == "4 of 6 pushes left"

  tab.resize(390, 800)
  expect tiles_shown(tab) != tiles and footprints(tiles_shown(tab)) == footprints(tiles)
  expect pushes(tab) == "4 of 6 pushes left" and headline(tab) == "Match your score"
  choose(tab, "Apprentice", "boat")
  expect pushes(tab) == "8 of 8 pushes left"
}

test "Start over keeps a match's allowance, and New scramble goes back to the usual one" {
  set_time_limit(120s)
  tab = open_boat_match()
  pick_from_menu(tab, "Start over")
  tiles = tiles_shown(tab)
  expect pushes(tab) == "6 of 6 pushes left"
  pick_from_menu(tab, "New scramble")
  expect pushes(tab) == "7 of 7 pushes left"
  expect headline(tab) == "Lean the tiles until they fill the sailboat"
  tab.click("Undo")
  expect pushes(tab) == "6 of 6 pushes left" and headline(tab) == "Match your score"
  expect tiles_shown(tab) == tiles
}

test "a kept figure's match runs out of pushes, and the hints then finish it" {
  set_time_limit(120s)
  tab = open_house()
  finish(tab, :kept(house_design), :apprentice, 1)
  expect pushes(tab) == "2 of 6 pushes left"
  tab.click("Match your score")
  tab.reload()
  expect pushes(tab) == "4 of 4 pushes left" and headline(tab) == "Match your score"

  // Either arrow may be across the held edge. One is pressed twice, so that they can't cancel.
  press_all(tab, "n e left up up n e left up up n e left up up n e e e left up up")
  expect pushes(tab) == "0 of 4 pushes left"
  tiles = tiles_shown(tab)
  press_all(tab, "escape e left up up")
  expect tiles_shown(tab) == tiles and headline(tab) == "You have no pushes left"

  press_all(tab, "escape")
  finish_by_hints(tab, :keys)
  expect headline(tab).starts_with("You made House in ")
  wait(2s)
  tab.click("Scramble again")
  expect pushes(tab) == "6 of 6 pushes left"
}

test "a second tab that shows the same win takes up the match" {
  set_time_limit(120s)
  first = open_house()
  finish(first, each(Figure.boat, Figure.kept(house_design)), :potter, 1)
  second = open_tab("/")
  wait(2s)
  first.click("Match your score")
  expect tiles_shown(second) == tiles_shown(first) and pushes(second) == pushes(first)
  expect headline(second) == "Match your score"
}

test "a tab that was frozen at a win doesn't save its own match over another tab's" {
  set_time_limit(120s)
  (tab, other) = (open_tab("/"), open_tab("/", browser: "other"))
  finish(tab, :boat, :potter, 0)
  finish(other, :boat, :potter, 1)
  other.click("Match your score")
  tab.store(:local, "lean-the-clay", other.stored(:local, "lean-the-clay"), is_heard: false)
  tab.click("Match your score")
  expect tiles_shown(tab) == tiles_shown(other) and pushes(tab) == "6 of 6 pushes left"
}

test "a score that's under the scramble's gets enough pushes for the solution, and is told why" {
  set_time_limit(120s)
  tab = open_tab("/")
  tab.set_frame_rate(4)
  won = Notebook {
    figure: :rooster,
    level: :master,
    latest: [Work.of(won_by_swap(:rooster, 0, 1))],
  }

  tab.store(:local, "lean-the-clay", json.encode(won), is_heard: false)
  tab.reload()
  expect headline(tab) == "You made the rooster in 13 pushes"
  wait(2s)
  tab.click("Match your score")
  expect pushes(tab) == "14 of 14 pushes left" and headline(tab) == "Match your score"
  expect detail(tab)
    == "You won in 13 pushes, but this scramble takes 14 to reverse, so you have 14."
  pick_from_menu(tab, "Watch the solution")
  wait(60s)
  expect headline(tab) == "Solved in 14 pushes" and pushes(tab) == "0 of 14 pushes left"
}

fn stripes_in_gallery(tab: BrowserTab, figure: Str) -> List<Text?> {
  tab.click(css("#chooser"))
  stripes = stripes_in(tab, "#figure-{figure}")
  tab.click("Close")
  stripes
}

test "the gallery has a match's stripes, and the first win's again once Undo has gone back to it" {
  set_time_limit(120s)
  tab = open_tab("/#figure={house_design.code()}")
  finish(tab, :kept(house_design), :apprentice, 0)
  expect tab.name_of(css("#board .picture")) == "The finished House"
  first = stripes_in(tab, "#board")
  tab.click("Match your score")
  finish_by_hints(tab, :keys)
  second = stripes_in(tab, "#board")
  expect second.size == 3 and second != first
  expect stripes_in_gallery(tab, house_design.code()) == second

  tab.click("Undo")
  while tab.count(css(".picture")) == 0 { tab.click("Undo") }
  expect stripes_in(tab, "#board") == first
  expect stripes_in_gallery(tab, house_design.code()) == first
}
