import test_tabs { css, wait }
import ./testing/player { drag, open_studio, point_to, pull, tap }
import ./testing/readings { drawn }
import ./testing/samples { brow }

with test_tabs

test "a dragged tile lands on the nearest grid points, at any size of window" {
  (width, height) = each((1280, 800), (1600, 500), (900, 800))
  tab = open_studio(width, height)
  expect drawn(tab, 0) == brow
  drag(tab, 0, -9.7, -3.4)
  expect drawn(tab, 0) == "M8,8 5,8 5,6 8,6Z"
}

test "a tile can't be dragged off the bench" {
  tab = open_studio()
  drag(tab, 0, 6.9, 4.4)
  expect drawn(tab, 0) == "M24,14 21,14 21,12 24,12Z"
}

test "one tap picks a tile up, another turns it, and a tap on the bench puts it down" {
  tab = open_studio()
  tap(tab, 0)
  expect drawn(tab, 0) == brow and tab.count(css("#tile-0.selected")) == 1
  tap(tab, 0)
  expect drawn(tab, 0) == "M16,11 16,8 18,8 18,11Z"
  point_to(tab, 7.0, 13.0)
  tab.pointer_down()
  tab.pointer_up()
  expect tab.count(css(".selected")) == 0
}

test "a drag that comes back to where it began isn't a tap" {
  tab = open_studio()
  tap(tab, 0)
  pull(tab, 0, -3.0, 0.0)
  expect drawn(tab, 0) == "M15,11 12,11 12,9 15,9Z"
  point_to(tab, 16.5, 10.0)
  tab.pointer_up()
  expect drawn(tab, 0) == brow
}

test "the tile that was dropped last is the one on top" {
  tab = open_studio()
  drag(tab, 0, 0.0, -6.0)
  point_to(tab, 16.5, 4.0)
  tab.pointer_down()
  point_to(tab, 6.5, 4.0)
  tab.pointer_up()
  expect drawn(tab, 0) == "M8,5 5,5 5,3 8,3Z"
  expect drawn(tab, 9) == "M16,-2 17,-2 18,7 15,7Z"
}

test "a second finger doesn't disturb a drag, and a canceled touch puts the tile back" {
  tab = open_studio()
  tab.finger_down(css("#board"), 16.5, 10.0)
  tab.finger_move(css("#board"), 10.5, 10.0)
  tab.finger_down(css("#board"), -4.0, 5.0, finger: 2)
  tab.finger_move(css("#board"), 3.0, 5.0, finger: 2)
  tab.finger_up(finger: 2)
  expect drawn(tab, 0) == "M12,11 9,11 9,9 12,9Z" and drawn(tab, 2) == "M-5,3 -3,3 -3,8 -5,8Z"
  tab.cancel_touch()
  expect drawn(tab, 0) == brow
}

test "with motion, a tile glides, and comes to rest exactly on the grid" {
  tab = open_studio()
  tab.set_reduced_motion(false)
  tap(tab, 0)
  tap(tab, 0)
  wait(50ms)
  expect drawn(tab, 0).has('.')
  wait(1s)
  expect drawn(tab, 0) == "M16,11 16,8 18,8 18,11Z"
}

test "a drag is abandoned if the player goes to another window" {
  tab = open_studio()
  pull(tab, 0, -6.0, 0.0)
  tab.hide()
  tab.show()
  expect drawn(tab, 0) == brow
}

test "a finger just beside a tile picks it up" {
  tab = open_studio()
  tab.finger_down(css("#board"), 14.8, 10.5)
  tab.finger_up()
  expect tab.count(css("#tile-0.selected")) == 1
}

test "a right click doesn't pick a tile up" {
  tab = open_studio()
  tab.right_click(css("#tile-0 .body"))
  expect tab.count(css(".selected")) == 0
}
