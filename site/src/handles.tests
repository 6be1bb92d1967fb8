import test_tabs { css }
import ./testing/player { drag, lean, open_studio, point_to, pull, tap }
import ./testing/readings { drawn, pushes }
import ./testing/samples { brow }

with test_tabs

test "the held edge stays still while the rest slides along it, for one push" {
  tab = open_studio()
  expect pushes(tab) == "13 of 13 pushes left"
  lean(tab, 0, 0, -2.2, 3.0)
  expect drawn(tab, 0) == "M18,11 15,11 13,9 16,9Z"
  expect pushes(tab) == "12 of 13 pushes left"
  expect (tab.count(css(".push")), tab.count(css(".push.spent"))) == (13, 1)
}

test "the stripes lean with the tile" {
  tab = open_studio()
  expect tab.attribute(css("#tile-0 .grain"), "transform") == "matrix(1,0 0,1 0,0)"
  lean(tab, 0, 0, -2.0, 0.0)
  expect tab.attribute(css("#tile-0 .grain"), "transform") == "matrix(1,0 1,1 -11,0)"
  expect tab.attribute(css("#tile-0 .comb"), "d") == "M15.5,9 15.5,11M16.5,9 16.5,11M17.5,9 17.5,11"
  expect tab.attribute(css("#tile-0 .stripe"), "d")
    == "M15,9.34 18,9.34 18,9.66 15,9.66ZM15,10.34 18,10.34 18,10.66 15,10.66Z"
}

test "after a lean the edge is let go, so that the next drag slides the tile" {
  tab = open_studio()
  lean(tab, 0, 1, 0.0, -1.0)
  expect drawn(tab, 0) == "M18,10 15,11 15,9 18,8Z" and tab.count(css(".clamp")) == 0
  drag(tab, 0, -1.0, 0.0)
  expect drawn(tab, 0) == "M17,10 14,11 14,9 17,8Z"
}

test "a pin can be dragged straight away" {
  tab = open_studio()
  tap(tab, 0)
  point_to(tab, 16.5, 8.5)
  tab.pointer_down()
  point_to(tab, 14.5, 8.5)
  tab.pointer_up()
  expect drawn(tab, 0) == "M16,11 13,11 15,9 18,9Z"
}

test "a drag across the held edge costs nothing, and the edge stays held" {
  tab = open_studio()
  lean(tab, 0, 0, 0.2, -4.0)
  expect drawn(tab, 0) == brow and pushes(tab) == "13 of 13 pushes left"
  expect tab.attribute(css(".clamp"), "d") == "M18.3,11.1 14.7,11.1"
}

test "a tap on the tile lets go of the edge, and doesn't turn it" {
  tab = open_studio()
  lean(tab, 0, 0, 0.0, 0.0)
  expect drawn(tab, 0) == brow and tab.count(css(".clamp")) == 0
}

test "picking up another tile lets go of the edge" {
  tab = open_studio()
  tap(tab, 0)
  tab.click(css("#pin-3 .head"))
  drag(tab, 3, 1.0, 0.0)
  expect drawn(tab, 3) == "M21,4 23,2 23,4Z" and pushes(tab) == "13 of 13 pushes left"
}

test "a lean stops where the rails do, at a span of twelve" {
  tab = open_studio()
  tap(tab, 0)
  tab.click(css("#pin-0 .head"))
  expect tab.attribute(css(".rail:first-child"), "d") == "M24,9 6,9"
  pull(tab, 0, -20.0, 0.0)
  expect drawn(tab, 0) == "M18,11 15,11 6,9 9,9Z"
}

test "a tile that's leaned over the edge of the bench is slid back on" {
  tab = open_studio()
  lean(tab, 0, 0, 7.0, 0.0)
  expect drawn(tab, 0) == "M17,11 14,11 21,9 24,9Z"
}

test "leaning back on the same edge gives the push back" {
  tab = open_studio()
  lean(tab, 0, 0, -1.0, 0.0)
  lean(tab, 0, 0, -1.0, 0.0)
  expect pushes(tab) == "12 of 13 pushes left"
  lean(tab, 0, 0, 2.0, 0.0)
  expect drawn(tab, 0) == brow and pushes(tab) == "13 of 13 pushes left"
}

test "with an edge held, a drag on the bare bench leans the tile too" {
  tab = open_studio()
  tap(tab, 0)
  tab.click(css("#pin-0 .head"))
  point_to(tab, 7.0, 13.0)
  tab.pointer_down()
  point_to(tab, 6.0, 13.0)
  expect pushes(tab) == "12 of 13 pushes left"
  tab.pointer_up()
  expect drawn(tab, 0) == "M18,11 15,11 14,9 17,9Z"
}
