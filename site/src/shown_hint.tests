import test_tabs { BrowserTab, css, open_tab, wait }
import ./grid { points }
import ./testing/follower { finish_by_hints, follow_hint }
import ./testing/player { choose, drag, lean, open_studio, press_all, tap }
import ./testing/readings { corners_in, detail, drawn, headline, is_on_bench, mark, pushes }
import ./testing/samples { full_board, house_design }
import ./testing/stored { stock }

with test_tabs

test "a hint shows where a tile goes, then how, and ends when the tile is there" {
  tab = open_studio()
  tap(tab, 2)
  tab.click("Hint")
  expect tab.attribute(css(".hint-place"), "d") == "M0,2 2,4 2,9 0,7Z"
  expect detail(tab) == "Ask for another hint to see how."
  expect tab.count(css(".hint-shape, .hinted")) == 0

  tab.click("Hint")
  expect tab.attribute(css(".hint-shape"), "d") == "M-5,1 -3,3 -3,8 -5,6Z"
  expect tab.count(css(".hinted")) == 1 and tab.count(css("#pin-1.hinted")) == 1
  lean(tab, 2, 1, 0.0, -2.0)
  expect detail(tab) == "It has the right shape, so drag it there."
  tab.click("Turn right")
  expect detail(tab) == "Turn it left."
  tab.click("Turn left")
  drag(tab, 2, 5.0, 1.0)
  expect headline(tab) == "That fits. 1 of 10 tiles is in" and tab.count(css(".hint-place")) == 0
}

test "a hint picks a tile if none is selected, and doesn't come back once that's put down" {
  tab = open_studio()
  press_all(tab, "h")
  expect tab.count(css("#tile-0.selected")) == 1 and tab.count(css(".hint-place")) == 1
  press_all(tab, "n shift+n")
  expect tab.count(css("#tile-0.selected")) == 1 and tab.count(css(".hint-place")) == 0
  expect pushes(tab) == "13 of 13 pushes left"
}

test "a tile that has room is told to lean where it lies" {
  tab = open_studio()
  press_all(tab, "h h")
  expect tab.count(css("#tile-0.selected")) == 1
  expect tab.attribute(css(".hint-shape"), "d") == "M18,11 15,11 13,9 16,9Z"
}

// Asks about a tile twice, and follows the hints until it's home. With `held`, that edge is held
// before each new move.
fn hint_home(tab: BrowserTab, index: Int, width: Int, held: Int? = none) {
  tap(tab, index)
  press_all(tab, "h h")
  for _ in 0..12 {
    if held is some(edge) and tab.count(css("#pin-{edge}.held")) == 0 {
      tab.click(css("#pin-{edge} .head"))
    }

    if tab.count(css(".hint-place")) == 0 { return }
    for selector in [".hint-shape", ".hint-room"] {
      if tab.count(css(selector)) > 0 { expect is_on_bench(mark(tab, selector), width) }
    }

    follow_hint(tab, :mouse)
  }
}

fn expect_tile_at(tab: BrowserTab, index: Int, corners: [(Int, Int)]) {
  expect corners_in(drawn(tab, index)).sorted() == points(corners).sorted()
}

test "a master's tile in the corner of the bench is hinted home" {
  tab = open_studio()
  choose(tab, "Master", "ram")
  expect_tile_at(tab, 4, [(-9, 14), (-9, 5), (-6, 9), (-6, 12)])
  hint_home(tab, 4, 1280)
  expect_tile_at(tab, 4, [(4, 2), (7, 2), (7, 11), (6, 11)])
  expect pushes(tab) == "18 of 20 pushes left"
}

test "a tile at the top of the first puzzle is hinted home" {
  tab = open_studio()
  expect_tile_at(tab, 7, [(-8, -2), (-6, -2), (-6, 3), (-8, 3)])
  hint_home(tab, 7, 1280)
  expect_tile_at(tab, 7, [(14, 2), (14, 7), (12, 9), (12, 4)])
  expect pushes(tab) == "12 of 13 pushes left"
}

test "a tile at the side of a phone is hinted home" {
  tab = open_studio(390, 800)
  choose(tab, "Apprentice", "fox")
  expect_tile_at(tab, 7, [(-1, 20), (-2, 13), (2, 17)])
  hint_home(tab, 7, 390)
  expect_tile_at(tab, 7, [(7, 4), (10, 7), (7, 12)])
  expect pushes(tab) == "10 of 11 pushes left"
}

test "a tile with no room is shown the shortest slide that makes some, and isn't moved" {
  tab = open_studio()
  tap(tab, 7)
  press_all(tab, "h")
  expect tab.count(css(".hint-room, .hint-arrow")) == 0
  press_all(tab, "h")
  expect drawn(tab, 7) == "M-6,3 -8,3 -8,-2 -6,-2Z" and pushes(tab) == "13 of 13 pushes left"
  expect mark(tab, ".hint-room") == "M-6,5 -8,5 -8,0 -6,0Z"
  expect mark(tab, ".hint-arrow") == "M-7,0.5 -7,2.5M-6.7,2.15 -7,2.5M-7.3,2.15 -7,2.5"

  press_all(tab, "e")
  expect detail(tab) == "Tap the gold pin to let go, and drag the tile along the arrow."
  tab.click(css(".pin.held .head"))
  expect detail(tab) == "It needs room to lean, so drag it along the arrow."

  press_all(tab, "down")
  expect mark(tab, ".hint-room") == "M-6,5 -8,5 -8,0 -6,0Z"
  press_all(tab, "down")
  expect mark(tab, ".hint-shape") == "M-6,3 -8,5 -8,0 -6,-2Z"
  expect tab.count(css(".hint-room, .hint-arrow")) == 0
}

test "a tile whose lean is taller than the bench is turned first" {
  tab = open_studio()
  choose(tab, "Apprentice", "cat")
  press_all(tab, "n n n e e down down down escape h h")
  expect detail(tab) == "It needs room to lean, so turn it right."
  expect mark(tab, ".hint-room") == "M18,7 24,11 22,11 13,5Z" and tab.count(css(".hint-arrow")) == 0
  tab.click("Turn right")
  expect drawn(tab, 2) == "M18,7 24,11 22,11 13,5Z"
  press_all(tab, "escape")
  hint_home(tab, 2, 1280)
  expect_tile_at(tab, 2, [(2, 2), (6, 2), (7, 4), (1, 4)])
}

test "a tile whose edge is still held isn't told just to drag, which would lean it again" {
  tab = open_studio()
  press_all(tab, "h h e left left")
  expect drawn(tab, 0) == "M18,11 15,11 13,9 16,9Z"
  expect detail(tab) == "Tap the gold pin to let go, and drag the tile there."
}

test "once the blue pin has turned gold, the hint doesn't ask for it to be tapped again" {
  tab = open_studio()
  press_all(tab, "h h")
  tab.click(css(".hinted .head"))
  expect detail(tab) == "Drag along the gold edge until the tile meets the dashes."
}

test "the hints get a tile home with no push wasted, whichever edge is held as they're read" {
  set_time_limit(120s)
  tab = open_studio()
  choose(tab, "Master", "ram")
  hint_home(tab, 4, 1280, held: each(0..4))
  expect_tile_at(tab, 4, [(4, 2), (7, 2), (7, 11), (6, 11)])
  expect pushes(tab) == "18 of 20 pushes left"
}

// Keys reach a tile that's at the bottom of a pile.
test "the house and a full board are dealt on the bench, and the hints finish them" {
  set_time_limit(300s)
  (design, width) = each((house_design, 1280), (full_board, 1280), (full_board, 390))
  tab = open_tab("/")
  tab.set_frame_rate(4)
  tab.resize(width, 800)
  stock(tab, [design])
  choose(tab, each("Apprentice", "Potter", "Master"), design.code())
  wait(1s)
  for index in 0..design.parts.size { expect is_on_bench(drawn(tab, index), width) }
  finish_by_hints(tab, :keys)
  expect headline(tab).starts_with("You made {design.name} in ")
}

fn repeated(key: Str, times: Int) -> Text { "{key} ".repeat(times) }

fn expect_hint_to_drag(tab: BrowserTab, patch: [(Int, Int)]) {
  press_all(tab, "h h")
  expect detail(tab) == "It has the right shape, so drag it there."
  expect corners_in(mark(tab, ".hint-place")).sorted() == points(patch).sorted()
}

test "a master's ear that has the other ear's shape is hinted there, and on to a win" {
  set_time_limit(180s)
  tab = open_tab("/")
  tab.set_frame_rate(4)
  choose(tab, "Master", "fox")
  press_all(tab, "n e e e right escape e left left escape")
  expect_hint_to_drag(tab, [(11, 4), (8, 4), (12, 0)])
  always(() => not detail(tab).contains("unlean"), () => finish_by_hints(tab, :keys))
  expect headline(tab) == "You made the fox in 16 pushes"
}

test "a master's horn that has the other horn's shape is hinted there" {
  tab = open_tab("/")
  choose(tab, "Master", "ram")
  press_all(tab, "n n n n e e left escape e e e right escape")
  expect_hint_to_drag(tab, [(12, 9), (10, 5), (12, 7)])
}

test "a master's push that's wasted for either ear is still taken back" {
  tab = open_tab("/")
  choose(tab, "Master", "fox")
  press_all(tab, "n e left escape h")
  expect detail(tab) == "Its last push is one that you can’t spare, so unlean it."
}

test "three tiles that have each taken the next one's place are left there" {
  set_time_limit(120s)
  tab = open_tab("/#figure=03230a494b2319375923b0d4b454e1f7660d")
  press_all(tab, "n e right right escape {repeated("left", 16)} down down")
  press_all(tab, "n e left escape e e e left left escape r r r")
  press_all(tab, repeated("right", 19) + repeated("up", 6))
  press_all(tab, "n e e e up escape e right escape r {repeated("right", 8)} {repeated("down", 8)}")
  expect_hint_to_drag(tab, [(0, 10), (4, 9), (4, 11)])
  tab.press("down")
  expect headline(tab) == "You made T in 5 pushes"
}

test "a hint leads away from another way of filling the figure, though one slide would win" {
  set_time_limit(120s)
  tab = open_tab("/#figure=020300404313004303426f78e3f92414")
  choose(tab, "Potter", "020300404313004303426f78e3f92414")
  press_all(tab, "n e right right right escape {repeated("right", 7)} {repeated("up", 4)}")
  press_all(tab, "n e e e down down escape r r {repeated("left", 19)} {repeated("up", 4)}")
  if each(true, false) {
    tab.press("up")
    expect headline(tab) == "You made Box in 2 pushes"
  } else {
    press_all(tab, "h h")
    expect corners_in(mark(tab, ".hint-place")) == points([(0, 0), (4, 3), (0, 3)])
    expect detail(tab) == "Tap the blue pin, and lean the tile to meet the dashes."
  }
}

test "a finished tile that took three pushes is left alone" {
  set_time_limit(120s)
  tab = open_tab("/#figure=020322540423e2c3805417d197cf")
  press_all(tab, "n e left escape e e e left left escape e e left left escape r r r")
  press_all(tab, "{repeated("right", 18)} up up")
  press_all(tab, "n e e e down down escape r {repeated("left", 17)} up up")
  expect_hint_to_drag(tab, [(0, 4), (2, 2), (5, 4)])
  tab.press("up")
  expect headline(tab) == "You made T in 4 pushes"
}
