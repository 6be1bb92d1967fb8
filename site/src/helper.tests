import test_tabs { css }
import ./player { detail, drag, headline, lean, open_studio, press_all, pushes, tap }

with test_tabs

test "a hint shows where a tile goes, then how, and ends when the tile is there" {
  tab = open_studio()
  tap(tab, 2)
  tab.click("Hint")
  expect tab.attribute(css(".hint-place"), "d") == "M0,2 2,4 2,9 0,7Z"
  expect detail(tab) == "Ask for another hint to see how."
  expect tab.count(css(".hint-shape, .hinted")) == 0

  tab.click("Hint")
  expect tab.attribute(css(".hint-shape"), "d") == "M-5,1 -3,3 -3,8 -5,6Z"
  expect tab.count(css(".hinted")) == 1 and tab.count(css("#pin-1.hinted")) == 1
  lean(tab, 2, 1, 0.0, -2.0)
  expect detail(tab) == "It has the right shape, so drag it there."
  tab.click("Turn right")
  expect detail(tab) == "Turn it left."
  tab.click("Turn left")
  drag(tab, 2, 5.0, 1.0)
  expect headline(tab) == "That fits. 1 of 10 tiles is in" and tab.count(css(".hint-place")) == 0
}

test "a hint picks a tile if none is selected, and doesn't come back once that's put down" {
  tab = open_studio()
  press_all(tab, "h")
  expect tab.count(css("#tile-0.selected")) == 1 and tab.count(css(".hint-place")) == 1
  press_all(tab, "n shift+n")
  expect tab.count(css("#tile-0.selected")) == 1 and tab.count(css(".hint-place")) == 0
  expect pushes(tab) == "13 of 13 pushes left"
}

test "a tile that has room is told to lean where it lies" {
  tab = open_studio()
  press_all(tab, "h h")
  expect tab.count(css("#tile-0.selected")) == 1
  expect tab.attribute(css(".hint-shape"), "d") == "M18,11 15,11 13,9 16,9Z"
}
