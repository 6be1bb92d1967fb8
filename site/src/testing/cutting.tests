// Cuts tiles on the cutting board, with a mouse.
import test_tabs { BrowserTab, css, open_tab }
import ./player { open_board }

pub fn tap_at(tab: BrowserTab, x: Int, y: Int) {
  // Nobody hits a point exactly.
  tab.point_at(css("#squares"), F64(x) + 0.3, F64(y) - 0.3)
  tab.pointer_down()
  tab.pointer_up()
}

pub fn cut_tile(tab: BrowserTab, corners: [(Int, Int)]) {
  for (x, y) in corners + [corners[0]] { tap_at(tab, x, y) }
}

pub fn cut_house(tab: BrowserTab) {
  tab.click("Red")
  cut_tile(tab, [(4, 6), (10, 6), (10, 10), (4, 10)])
  tab.click("Brown")
  cut_tile(tab, [(3, 6), (11, 6), (7, 2)])
  tab.click("Ochre")
  cut_tile(tab, [(9, 2), (10, 2), (10, 5), (9, 4)])
}

pub fn board_with_house() -> BrowserTab {
  tab = open_tab("/")
  open_board(tab)
  cut_house(tab)
  tab
}
