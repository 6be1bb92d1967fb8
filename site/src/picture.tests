import test_tabs { css, open_tab }
import ./puzzle { Recipe }
import ./testing/player { press_all, solve_by_keys }
import ./testing/readings { headline, pushes }

with test_tabs

test "reversing the scramble by hand finishes the ram, and Undo opens it up again" {
  tab = open_tab("/")
  solve_by_keys(tab, Recipe { figure: :ram, level: :apprentice, seed: 2 })
  expect headline(tab) == "You made the ram’s head in 10 pushes"
  expect pushes(tab) == "3 of 13 pushes left"
  expect tab.count(css(".picture .slab")) == 10 and tab.count(css(".pin")) == 0
  expect tab.name_of(css(".picture")) == "The finished ram’s head"

  // The first tile was turned upside down, and leaned by one square for each square of its height.
  first = ".picture .slab:first-child"
  expect tab.attribute(css("{first} .body"), "d") == "M2,0 5,0 7,2 4,2Z"
  expect tab.attribute(css("{first} .grain"), "transform") == "matrix(-1,0 -1,-1 31,11)"

  press_all(tab, "n r left")
  expect tab.count(css(".picture")) == 1

  // Without its lean, the last tile overlaps the one beside it.
  tab.click("Undo")
  expect tab.count(css(".picture")) == 0 and headline(tab) == "8 of 10 tiles are in"
}
