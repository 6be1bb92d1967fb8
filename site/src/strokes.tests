import test_tabs { BrowserTab, css, open_tab }
import ./testing/player { open_board, press_all, press_arrows }
import ./testing/readings { headline, parts_shown, pushes }
import ./testing/samples { house_shown }

with test_tabs

fn ring(tab: BrowserTab) -> Text { tab.texts(css("#cursor")).join("") }

// The ring starts at `from`, and ends at the first corner.
fn key_tile(tab: BrowserTab, from: (Int, Int), corners: [(Int, Int)]) {
  var at = from
  for (x, y) in corners + [corners[0]] {
    press_arrows(tab, Point { x: x - at.0, y: y - at.1 })
    tab.press("enter")
    at = (x, y)
  }
}

test "keys alone cut the house, mend a mistake, and keep it" {
  set_time_limit(120s)
  tab = open_tab("/")
  tab.press_in(css("#chooser"), "enter")
  tab.press_in("Cut a figure", "enter")
  expect tab.is_focused(css("#squares"))
  key_tile(tab, (7, 6), [(4, 6), (10, 6), (10, 10), (4, 10)])
  tab.press("c")
  key_tile(tab, (4, 6), [(3, 6), (11, 6), (7, 2)])
  press_all(tab, "c c c c")
  key_tile(tab, (3, 6), [(9, 2), (10, 2), (10, 5), (9, 4)])
  expect parts_shown(tab) == house_shown

  press_all(tab, "space right space escape n n")
  expect tab.count(css(".corner")) == 0 and ring(tab) == "Brown triangle, area 16"
  expect tab.attribute(css(".picked"), "d") == "M3,6 7,2 11,6Z"
  tab.press(each("delete", "backspace"))
  expect parts_shown(tab) == [house_shown[0], house_shown[2]]
  press_all(tab, "ctrl+z ctrl+z ctrl+shift+z")
  expect parts_shown(tab) == house_shown

  // In the name, the board's keys are only letters.
  tab.type("Name", "cabin")
  tab.press("enter")
  expect tab.texts(css("#chooser")) == ["cabin · Apprentice"]
  press_all(tab, "n e left up")
  expect pushes(tab) == "5 of 6 pushes left"
}

test "the ring stops at the board's edge, and no key reaches the bench behind it" {
  tab = open_tab("/")
  open_board(tab)
  press_all(tab, "n e left h {"right up ".repeat(10)}")
  expect ring(tab) == "14 across, 0 down" and headline(tab) == "Cut a figure"
  tab.press_in("Leave", "enter")
  expect tab.is_disabled("Undo") and tab.count(css(".selected")) == 0
}
