// A browser gives a finger's press to whatever small thing is near it, so these run in Chromium.
import random
import test_tabs { BrowserTab, css }
import vectors { vec2 }
import ./drawing
import ./grid { Point }
import ./testing/follower { finish_by_hints }
import ./testing/generators { fiddly_design }
import ./testing/player { open_phone, open_studio, point_to, swipe, touch }
import ./testing/readings { drawn, headline, middle_of, patches, pushes, tile_drawn }
import ./testing/samples { brow }

with test_tabs

// The ram's ochre triangle, as it's dealt on the wide bench.
const triangle = "M20,4 22,2 22,4Z"

fn pick_up_triangle() -> BrowserTab {
  tab = open_phone(800, 360)
  touch(tab, middle_of(tab, 3))
  expect drawn(tab, 3) == triangle and tab.count(css("#tile-3.selected")) == 1
  tab
}

test "a finger in the middle of a small tile slides it, for no push" {
  tab = pick_up_triangle()
  swipe(tab, middle_of(tab, 3), vec2(-17.0, 4.0))
  expect drawn(tab, 3) == "M3,8 5,6 5,8Z" and pushes(tab) == "13 of 13 pushes left"
}

test "a second tap in the middle of a small tile turns it" {
  tab = pick_up_triangle()
  touch(tab, middle_of(tab, 3))
  expect drawn(tab, 3) == "M20,2 22,4 20,4Z" and tab.count(css(".held")) == 0
}

test "a tap on the head of a small tile's pin holds that pin's edge" {
  tab = pick_up_triangle()
  for edge, head in patches(tab, ".pin .head") {
    touch(tab, head.middle)
    expect tab.count(css("#pin-{edge}.held")) == 1 and drawn(tab, 3) == triangle
  }
}

test "on the smallest phone, a second tap turns each of the ram's triangles" {
  (tab, index) = (open_phone(320, 568), each(3, 8))
  before = tile_drawn(tab, index)
  for _ in 0..2 { touch(tab, middle_of(tab, index)) }
  expect tile_drawn(tab, index) == before.turned(:right) and tab.count(css(".held")) == 0
}

// Each size of screen gets a different figure.
fn open_fiddly_figure(width: Int, height: Int) -> BrowserTab {
  var rng = random.new(u32(width))
  open_phone(width, height, address: "/#figure={fiddly_design(edit rng, 5).code()}")
}

const screens: List<(Int, Int)> = [(320, 568), (640, 360), (390, 800), (1280, 800)]

test "wherever a finger starts inside the picked-up tile, it only slides that tile" {
  set_time_limit(180s)
  (width, height) = each(screens)
  tab = open_fiddly_figure(width, height)
  allowance = pushes(tab)
  for index in 0..tab.count(css(".tile")) {
    tab.press("n")
    tile = tile_drawn(tab, index)
    middle = drawing.middle_of(tile)
    way = Point { x: if middle.x < 7.0 { 2 } else { -2 } }

    // These are just inside each corner, and just inside the foot of each pin.
    rim = tile.edges().flat_map(edge => {
      [drawing.at(edge.from), drawing.at(edge.from).mix(drawing.at(edge.to), 0.5)]
    })

    for spot in [middle] + rim.map(it => it.mix(middle, 0.1)) {
      swipe(tab, spot, drawing.at(way))
      expect tile_drawn(tab, index) == tile.slid(way) and pushes(tab) == allowance
      tab.press("ctrl+z")
    }
  }
}

test "a finger on the head of any pin holds its edge, whatever is near it" {
  set_time_limit(180s)
  (width, height) = each(screens)
  tab = open_fiddly_figure(width, height)
  for index in 0..tab.count(css(".tile")) {
    tab.press("n")
    for edge, head in patches(tab, ".pin .head") {
      touch(tab, head.middle)
      expect tab.count(css("#tile-{index}.selected")) == 1
      expect tab.count(css("#pin-{edge}.held")) == 1
      tab.press("escape")
    }
  }
}

test "following the hints by finger finishes a figure of small and thin tiles" {
  set_time_limit(180s)
  (width, height) = each(screens)
  tab = open_fiddly_figure(width, height)
  finish_by_hints(tab, :finger, most_moves: 35)
  expect headline(tab).starts_with("You made Fiddly in ")
}

test "just below the picked-up tile, a mouse holds its bottom edge" {
  tab = open_studio()
  tab.press("n")
  point_to(tab, 16.5, 11.1)
  tab.pointer_down()
  tab.pointer_up()
  expect tab.count(css("#pin-0.held")) == 1 and drawn(tab, 0) == brow
}

test "a finger there turns the tile, and has to be a little further off to hold the edge" {
  (y, corners, held) = each((11.1, "M16,11 16,8 18,8 18,11Z", 0), (11.3, brow, 1))
  tab = open_phone(1280, 800)
  tab.press("n")
  touch(tab, vec2(16.5, y))
  expect drawn(tab, 0) == corners and tab.count(css("#pin-0.held")) == held
}
