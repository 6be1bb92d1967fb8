import json
import test_tabs { BoundingBox, BrowserTab, css, open_blank_tab, open_tab, wait }
import ./notebook { Notebook, Work }
import ./puzzle { Puzzle, Recipe }
import ./solution
import ./testing/player { choose, press_all, solve_by_keys }
import ./testing/readings { headline, is_within, middle_of }

with test_tabs

// The ram is finished but for one turn of tile 7, which is the outside of its right horn.
fn open_nearly_finished(width: Int, height: Int, is_still: Bool) -> BrowserTab {
  recipe = Recipe { figure: :ram, level: :apprentice, seed: 2 }
  var game = solution.solve(Puzzle.deal(recipe, :wide)).end
  game.play(7, :turn(:left))
  tab = open_blank_tab()
  tab.add_touch_screen()
  tab.set_reduced_motion(is_still)
  tab.set_frame_rate(4)
  tab.resize(width, height)
  tab.store(:local, "lean-the-clay", json.encode(Notebook { latest: [Work.of(game)] }))
  tab.visit("/")
  tab
}

test "the finger that taps the last tile into place doesn't also press Next" {
  set_time_limit(120s)
  tab = open_nearly_finished(1024, 768, each(false, true))
  middle = middle_of(tab, 7)
  for _ in 0..2 {
    tab.finger_down(css("#board"), middle.x + 0.3, middle.y)
    tab.finger_up()
    wait(1s)
  }

  expect headline(tab) == "You made the ram’s head in 10 pushes"
}

fn buttons_on_bench(tab: BrowserTab) -> Int {
  bench = tab.bounding_box(css("#board"))
  tab.bounding_boxes(css("button")).count(button => button.overlaps(bench))
}

// A tap that's meant for a tile may land anywhere on the bench, and so may one tap too many.
test "the bench has nothing to press for a second after a win, and then has the way on" {
  set_time_limit(120s)
  (width, height) = each((1024, 768), (740, 360), (390, 844))
  tab = open_nearly_finished(width, height, each(false, true))
  press_all(tab, "shift+n shift+n shift+n r")
  for _ in 0..4 {
    expect tab.count(css(".picture")) == 1 and buttons_on_bench(tab) == 0
    wait(300ms)
  }

  wait(1s)
  expect buttons_on_bench(tab) == 4
}

test "in a square window, the words and buttons are clear of the finished figure" {
  tab = open_nearly_finished(800, 800, true)
  press_all(tab, "shift+n shift+n shift+n r")
  wait(2s)
  expect not tab.bounding_box(css(".farewell")).overlaps(tab.bounding_box(css(".fired")))
}

test "on a small phone, no button for a finished figure is cut off" {
  tab = open_nearly_finished(320, 568, true)
  press_all(tab, "shift+n shift+n shift+n r")
  wait(2s)
  (bench, button) = (tab.bounding_box(css("#board")), tab.bounding_box("Scramble again"))
  expect button.x + button.width <= bench.x + bench.width
  expect button.y + button.height <= bench.y + bench.height
}

test "in a window of any shape, the words and buttons are on the bench and clear of the figure" {
  set_time_limit(120s)
  tab = open_nearly_finished(1280, 800, true)
  press_all(tab, "shift+n shift+n shift+n r")
  wait(2s)
  var cramped = List<(Int, Int)>()
  for width in [320, 390, 568, 667, 800, 1280] {
    for height in [340, 390, 568, 667, 800, 1280] {
      if max(width, height) < 568 { continue }
      tab.resize(width, height)
      (bench, figure) = (tab.bounding_box(css("#board")), tab.bounding_box(css(".fired")))
      boxes = tab.bounding_boxes(css(".farewell, .farewell button"))
      if boxes.any(box => box.overlaps(figure) or not is_within(box, bench)) {
        cramped.push((width, height))
      }
    }
  }

  expect cramped == []
}

test "as soon as they appear, all four buttons are clear of the picture and of each other" {
  set_time_limit(120s)
  tab = open_tab("/")
  tab.set_frame_rate(4)
  choose(tab, "Apprentice", "boat")
  solve_by_keys(tab, Recipe { figure: :boat, level: :apprentice, seed: 2 }, spare_pushes: 1)
  for (width, height) in [(320, 568), (390, 800), (800, 360), (1280, 800)] {
    tab.resize(width, height)

    // The winning move is made again in this window.
    press_all(tab, "ctrl+z ctrl+shift+z")
    expect headline(tab) == "You made the sailboat in 6 pushes" and tab.count(css(".farewell")) == 0
    for pause in [1.5s, 1s] {
      wait(pause)
      (bench, picture) = (tab.bounding_box(css("#board")), tab.bounding_box(css(".picture")))
      buttons = tab.bounding_boxes(css(".farewell button"))
      expect buttons.size == 4 and not tab.overflows_horizontally(css(".farewell button"))
      expect is_within(bench, BoundingBox {
        x: 0.0,
        y: 0.0,
        width: F64(width),
        height: F64(height),
      })

      for index, button in buttons {
        expect is_within(button, bench) and not button.overlaps(picture)
        expect not buttons[..index].any(other => other.overlaps(button))
      }
    }
  }
}
