// A browser gives a finger's press to whatever small thing is near it, so these run in Chromium.
import test_tabs { BrowserTab, css }
import vectors { vec2 }
import ./drawing { Vec }
import ./player { drawn, open_phone, patches, pushes, swipe, tile_drawn, touch }

with test_tabs

fn middle_of(tab: BrowserTab, index: Int) -> Vec { drawing.middle_of(tile_drawn(tab, index)) }

// The ram's ochre triangle, as it's dealt on the wide bench.
const triangle = "M20,4 22,2 22,4Z"

fn pick_up_triangle() -> BrowserTab {
  tab = open_phone(800, 360)
  touch(tab, middle_of(tab, 3))
  expect drawn(tab, 3) == triangle and tab.count(css("#tile-3.selected")) == 1
  tab
}

test "a finger in the middle of a small tile slides it, for no push" {
  tab = pick_up_triangle()
  swipe(tab, middle_of(tab, 3), vec2(-17.0, 4.0))
  expect drawn(tab, 3) == "M3,8 5,6 5,8Z" and pushes(tab) == "13 of 13 pushes left"
}

test "a second tap in the middle of a small tile turns it" {
  tab = pick_up_triangle()
  touch(tab, middle_of(tab, 3))
  expect drawn(tab, 3) == "M20,2 22,4 20,4Z" and tab.count(css(".held")) == 0
}

test "a tap on the head of a small tile's pin holds that pin's edge" {
  tab = pick_up_triangle()
  for edge, head in patches(tab, ".pin .head") {
    touch(tab, head.middle)
    expect tab.count(css("#pin-{edge}.held")) == 1 and drawn(tab, 3) == triangle
  }
}

test "on the smallest phone, a second tap turns each of the ram's triangles" {
  (tab, index) = (open_phone(320, 568), each(3, 8))
  before = tile_drawn(tab, index)
  for _ in 0..2 { touch(tab, middle_of(tab, index)) }
  expect tile_drawn(tab, index) == before.turned(:right) and tab.count(css(".held")) == 0
}
