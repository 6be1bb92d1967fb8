import json
import test_tabs { BrowserTab, css, open_blank_tab, wait }
import ./notebook { Notebook, Work }
import ./player { headline, middle_of }
import ./puzzle { Puzzle, Recipe }
import ./solution

with test_tabs

// The ram is finished but for one turn of tile 7, which is the outside of its right horn.
fn open_nearly_finished(width: Int, height: Int, is_still: Bool) -> BrowserTab {
  recipe = Recipe { figure: :ram, level: :apprentice, seed: 2 }
  var game = solution.solve(Puzzle.deal(recipe, :wide)).end
  game.play(7, :turn(:left))
  tab = open_blank_tab()
  tab.add_touch_screen()
  tab.set_reduced_motion(is_still)
  tab.resize(width, height)
  tab.store(:local, "lean-the-clay", json.encode(Notebook { latest: [Work.of(game)] }))
  tab.visit("/")
  tab
}

test "the finger that taps the last tile into place doesn't also press Next" {
  tab = open_nearly_finished(1024, 768, each(false, true))
  (x, y) = middle_of(tab, 7)
  for _ in 0..2 {
    tab.finger_down(css("#board"), x + 0.3, y)
    tab.finger_up()
    wait(1s)
  }

  expect headline(tab) == "You made the ram’s head in 10 pushes"
}
