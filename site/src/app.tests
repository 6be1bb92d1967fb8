import random
import test_tabs { BrowserTab, css, open_tab }
import ./testing/player { open_studio, point_to, press_all, tap }
import ./testing/readings { drawn, headline, middle_of, numbers_in, pushes }

with test_tabs

test "the page opens on the ram, with its ten tiles and its seams" {
  tab = open_tab("/")
  expect tab.count(css(".tile")) == 10 and tab.count(css(".seams")) == 1
  expect tab.attribute(css(".hollow"), "aria-label") == "The outline to fill: Ram’s head"
}

test "the outline that's drawn is the figure that has to be filled" {
  tab = open_tab("/")
  tab.click(css("#chooser"))
  tab.click(css("#figure-boat"))
  hollow = tab.attribute(css(".hollow"), "d") else panic("there's no hollow")
  expect hollow == "M7,0 10,0 7,2ZM7,2 7,9 3,7ZM7,3 12,9 7,8ZM1,9 7,9 9,12 3,12ZM7,9 13,9 9,12Z"

  // The sails meet along the mast from y = 3 to 8, and the hull's two parts in a single step.
  expect tab.attribute(css(".seams"), "d") == "M7,3 7,4M7,4 7,5M7,5 7,6M7,6 7,7M7,7 7,8M7,9 9,12"

  // The rim takes 6 steps round the flag, 5 and 2 round the sails, and 20 round the hull.
  for rim in [".mold .rim", ".rim.faint"] {
    steps = numbers_in(tab.attribute(css(rim), "d") else panic("there's no rim")).chunks(4).list()
    expect steps.size == 33 and steps[0] == [7.0, 0.0, 8.0, 0.0]
  }
}

// Reads the rules off the drawing, without any of the page's own geometry.
fn expect_rules_kept(tab: BrowserTab) {
  for index, area in [6.0, 8.0, 10.0, 2.0, 18.0, 6.0, 8.0, 10.0, 2.0, 18.0] {
    corners = numbers_in(drawn(tab, index)).chunks(2).list().map(pair => (pair[0], pair[1]))
    var shoelace = 0.0
    for i, (x, y) in corners {
      expect x == x.round() and y == y.round() and -10.0 <= x <= 24.0 and -2.0 <= y <= 14.0
      (next_x, next_y) = corners[(i + 1) % corners.size]
      shoelace += x * next_y - next_x * y
    }

    expect shoelace == 2.0 * area
  }

  expect not pushes(tab).starts_with("-")
}

const keys: List<Text> = [
  "n", "e", "e", "left", "up", "right", "down", "r", "u", "h", "escape", "ctrl+z", "ctrl+shift+z",
]

test "whatever keys are pressed, even in the middle of a drag, the tiles keep the rules" {
  set_time_limit(120s)
  var rng = random.new(each(0..3))
  tab = open_studio()
  for _ in 0..8 {
    middle = middle_of(tab, rng.below(10))
    point_to(tab, middle.x, middle.y)
    tab.pointer_down()
    for _ in 0..3 {
      point_to(tab, F64(rng.between(-10, 24)), F64(rng.between(-2, 14)))
      for key in rng.sample(keys, 2) { tab.press(key) }
    }

    tab.pointer_up()
    expect_rules_kept(tab)
  }
}

test "clicking about at random never breaks the page" {
  set_time_limit(120s)
  tab = open_tab("/")
  tab.set_frame_rate(4)
  expect tab.run_random_steps(150) succeeds
}

test "the page fits the window, and the bench keeps its size as the coach talks" {
  (width, height) = each((320, 568), (390, 844), (740, 360), (820, 1180), (1000, 700))
  tab = open_studio(width, height)
  bench = tab.bounding_box(css("#board"))
  tap(tab, 0)
  expect tab.bounding_box(css("#board")) == bench
  expect not tab.overflows_horizontally(css("html"))
  tools = tab.bounding_box(css(".tools"))
  expect tools.y + tools.height <= F64(height)
    and not tools.overlaps(tab.bounding_box(css(".coach")))
}

test "README.md's example puts in the ram's first tile" {
  tab = open_studio()
  press_all(tab, "n e left left")
  expect pushes(tab) == "12 of 13 pushes left"
  press_all(tab, "escape {"left ".repeat(11)} {"up ".repeat(9)}")
  expect drawn(tab, 0) == "M7,2 4,2 2,0 5,0Z" and headline(tab) == "That fits. 1 of 10 tiles is in"
  press_all(tab, "n h h")
  expect tab.count(css("#tile-1.selected")) == 1 and tab.count(css(".hint-place")) == 1
}
