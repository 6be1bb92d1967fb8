import test_tabs { BrowserTab, css, role }
import ./bench { Bench }
import ./shapes
import ./testing/player { drag, lean, open_studio, pick_from_menu, point_to, press_all, pull, tap }
import ./testing/readings { drawn, headline, pushes, tile_drawn }
import ./testing/samples { brow }

with test_tabs

test "the keys pick up, slide, lean and turn a tile" {
  tab = open_studio()
  press_all(tab, "n left left up")
  expect drawn(tab, 0) == "M16,10 13,10 13,8 16,8Z"
  press_all(tab, "e right right up")
  expect drawn(tab, 0) == "M16,10 13,10 15,8 18,8Z" and pushes(tab) == "12 of 13 pushes left"
  press_all(tab, "escape down r shift+r")
  expect drawn(tab, 0) == "M16,11 13,11 15,9 18,9Z"
  press_all(tab, "escape down")
  expect drawn(tab, 0) == "M16,11 13,11 15,9 18,9Z" and tab.count(css(".selected")) == 0
}

test "the keys go round the tiles, and round a triangle's three edges" {
  tab = open_studio()
  press_all(tab, "shift+n")
  expect tab.count(css("#tile-9.selected")) == 1
  press_all(tab, "n n n n e e e")
  expect tab.count(css("#tile-3.selected")) == 1 and tab.count(css("#pin-2.held")) == 1
  press_all(tab, "e")
  expect tab.count(css(".held")) == 0
}

test "the tile's buttons wait for a tile, and turn it the way that they say" {
  tab = open_studio()
  expect ["Turn left", "Turn right", "Unlean", "Undo", "Redo"].all(label => tab.is_disabled(label))
  tap(tab, 3)
  tab.click("Turn right")
  expect drawn(tab, 3) == "M20,2 22,4 20,4Z"
  tab.click("Turn left")
  tab.click("Turn left")
  expect drawn(tab, 3) == "M22,4 20,2 22,2Z" and tab.is_disabled("Unlean")
}

test "Unlean gives back that tile's push, and leaves the others alone" {
  tab = open_studio()
  lean(tab, 0, 0, -2.0, 0.0)
  lean(tab, 2, 1, 0.0, 2.0)
  tap(tab, 0)
  tab.click("Unlean")
  expect drawn(tab, 0) == brow and drawn(tab, 2) == "M-5,5 -3,3 -3,8 -5,10Z"
  expect pushes(tab) == "12 of 13 pushes left" and tab.is_disabled("Unlean")
}

test "Undo and Redo go through whole drags, with their pushes" {
  tab = open_studio()
  drag(tab, 0, -3.0, 0.0)
  lean(tab, 0, 0, -2.0, 0.0)
  tab.click("Undo")
  expect drawn(tab, 0) == "M15,11 12,11 12,9 15,9Z" and pushes(tab) == "13 of 13 pushes left"
  tab.click("Undo")
  expect drawn(tab, 0) == brow and tab.is_disabled("Undo")
  tab.click("Redo")
  tab.click("Redo")
  expect drawn(tab, 0) == "M15,11 12,11 10,9 13,9Z" and pushes(tab) == "12 of 13 pushes left"
}

test "Escape abandons a drag, and letting go afterward does nothing" {
  tab = open_studio()
  pull(tab, 0, -6.0, 0.0)
  tab.press("escape")
  point_to(tab, 3.0, 3.0)
  tab.pointer_up()
  expect drawn(tab, 0) == brow and tab.is_disabled("Undo")
}

test "a tile can be turned while it's being carried" {
  tab = open_studio()
  pull(tab, 0, -6.0, 0.0)
  tab.press("r")
  tab.pointer_up()
  expect drawn(tab, 0) == "M10,11 10,8 12,8 12,11Z"
}

test "once the pushes are spent, no other edge will lean" {
  tab = open_studio()

  // Either arrow may be across the held edge. One is pressed twice, so that they can't cancel.
  for _ in 0..10 { press_all(tab, "n e left up up") }
  for _ in 0..3 { press_all(tab, "n e e left up up") }
  expect pushes(tab) == "0 of 13 pushes left"
  before = drawn(tab, 3)
  press_all(tab, "n e e left up up")
  expect drawn(tab, 3) == before and tab.count(css("#tile-3.selected")) == 1
  expect tab.count(css(".pin.spent")) == 2
  expect headline(tab) == "You have no pushes left"
}

fn pick_either_way(tab: BrowserTab, label: Str, by_keys: Bool) {
  if not by_keys { return pick_from_menu(tab, label) }

  // Tab goes round the page, so it comes to the menu from anywhere.
  for _ in 0..20 {
    if not tab.is_focused("More") { tab.press("tab") }
  }

  tab.press("enter")
  for _ in 0..3 {
    if not tab.is_focused(label) { tab.press("down") }
  }

  tab.press("enter")
}

test "after Start over, Down slides the tile and doesn't open the menu" {
  tab = open_studio()
  pick_either_way(tab, "Start over", each(false, true))
  press_all(tab, "n left down")
  expect drawn(tab, 0) == "M17,12 14,12 14,10 17,10Z" and tab.count(role(:menu)) == 0
}

test "after New scramble, neither Up nor Down opens the menu, with an edge held or without" {
  tab = open_studio()
  pick_either_way(tab, "New scramble", each(false, true))
  for key in ["n", "up", "down", "e", "up", "down"] {
    tab.press(key)
    expect tab.count(role(:menu)) == 0
  }

  expect tab.count(css("#pin-0.held")) == 1
}

// Every key that the help lists has to do its job, and none may open anything.
fn expect_keys_work(tab: BrowserTab) {
  press_all(tab, "n n shift+n")
  start = tile_drawn(tab, 0)
  for (key, way) in [("up", (0, -1)), ("down", (0, 1)), ("left", (-1, 0)), ("right", (1, 0))] {
    before = tile_drawn(tab, 0)
    tab.press(key)
    moved = before.slid(Point { x: way.0, y: way.1 })
    expect tile_drawn(tab, 0) == moved.slid(Bench.wide.way_back_on(moved))
    if tile_drawn(tab, 0) != before { press_all(tab, "ctrl+z ctrl+shift+z ctrl+z") }
  }

  press_all(tab, "r shift+r e left up u escape")
  expect shapes.footprint(tile_drawn(tab, 0)) == shapes.footprint(start)
  press_all(tab, "h enter space")
  expect tab.count(css(".hint-place")) == 1 and tab.count(role(:menu)) == 0
}

test "whatever is picked from the menu, and however, all the keys then work on the bench" {
  set_time_limit(120s)
  tab = open_studio()
  tab.click("More")
  labels = tab.texts(role(:menuitem))
  expect labels.size >= 3
  by_keys = each(false, true)
  for label in labels {
    tab.reload()
    pick_either_way(tab, label, by_keys)
    if tab.is_visible("Back to my tiles") { tab.press(each("escape", "enter")) }
    expect_keys_work(tab)
  }
}
