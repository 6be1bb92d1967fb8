import test_tabs { css, open_blank_tab, open_tab }
import ./testing/cutting { board_with_house, cut_house, cut_tile, tap_at }
import ./testing/player { choose, open_board }
import ./testing/readings { detail, headline, parts_shown, pushes }
import ./testing/samples { house_link, house_shown }

with test_tabs

test "an unfinished cut survives a reload, leaving the board, and a link" {
  set_time_limit(120s)
  tab = board_with_house()
  tap_at(tab, 0, 0)
  tab.reload()
  expect parts_shown(tab) == house_shown and headline(tab) == "1 corner so far"
  tab.click("Leave")
  expect pushes(tab) == "13 of 13 pushes left"
  open_board(tab)
  choose(tab, "Potter", "fox")
  expect pushes(tab) == "10 of 10 pushes left"
  open_board(tab)
  tab.visit(house_link)
  expect pushes(tab) == "5 of 5 pushes left"
  open_board(tab)
  expect parts_shown(tab) == house_shown and headline(tab) == "1 corner so far"
}

test "a bad tile is refused with its reason, and the others stay" {
  set_time_limit(120s)
  tab = board_with_house()
  too_large = "That tile doesn’t fit within 9 by 6 squares, or 6 by 9"
  cases: List<(List<(Int, Int)>, Text)> = [
    ([(0, 0), (2, 1), (4, 0), (2, 4)], "That tile has a dent"),
    ([(0, 0), (2, 2), (2, 0), (0, 2)], "That tile crosses itself"),
    ([(0, 0), (1, 1), (2, 2)], "That tile has three corners in a line"),
    ([(0, 0), (10, 0), (0, 1)], too_large),
    ([(0, 0), (7, 0), (0, 7)], too_large),
    ([(3, 7), (11, 7), (11, 8)], "That tile overlaps another"),
  ]

  for (corners, reason) in cases {
    cut_tile(tab, corners)
    expect headline(tab) == reason and parts_shown(tab) == house_shown
  }

  cut_tile(tab, [(10, 10), (12, 10), (12, 12)])
  expect headline(tab) == "4 of 12 tiles" and parts_shown(tab)[3] == "ochre M10,10 12,10 12,12Z"
}

test "a thirteenth tile is refused" {
  set_time_limit(120s)
  tab = open_tab("/")
  open_board(tab)
  for x in 0..13 { cut_tile(tab, [(x, 0), (x + 1, 0), (x, 1)]) }
  expect headline(tab) == "There are twelve tiles already" and tab.count(css(".part")) == 12
}

test "a tile that would only be turned is marked" {
  set_time_limit(120s)
  tab = open_tab("/")
  open_board(tab)
  cut_tile(tab, [(1, 0), (6, 1), (5, 5), (0, 3)])
  cut_tile(tab, [(5, 6), (14, 6), (14, 12), (5, 12)])
  expect tab.count(css(".only-turned")) == 2 and headline(tab) == "This figure can’t be kept yet"
  cut_tile(tab, [(0, 10), (2, 10), (0, 12)])
  expect headline(tab) == "3 of 12 tiles" and detail(tab).contains("only turned and slid")
  expect tab.count(css(".only-turned")) == 2
  expect tab.count(css(`.only-turned[transform="translate(9.5,9)"]`)) == 1
  expect tab.count(css(`.only-turned[transform="translate(3,2.25)"]`)) == 1
}

test "Undo takes back a corner, a tile or a removal, and Redo puts it back" {
  set_time_limit(120s)
  tab = board_with_house()
  tab.click("Remove")
  tap_at(tab, 7, 4)
  expect parts_shown(tab) == [house_shown[0], house_shown[2]] and headline(tab) == "2 of 12 tiles"
  tap_at(tab, 0, 0)
  tab.click("Undo")
  expect tab.count(css(".corner")) == 0 and tab.count(css(".part")) == 2
  tab.click("Redo")
  expect tab.count(css(".corner")) == 1 and tab.is_disabled("Redo")
  for _ in 0..3 { tab.click("Undo") }
  expect parts_shown(tab) == house_shown[..2] and tab.count(css(".corner")) == 0
  tab.click("Redo")
  tab.reload()
  expect parts_shown(tab) == house_shown
}

test "two tabs cut one figure, and neither can undo the other's tile" {
  set_time_limit(120s)
  first = board_with_house()
  second = open_tab("/")
  open_board(second)
  cut_tile(second, [(0, 0), (1, 0), (0, 1)])
  expect first.count(css(".part")) == 4 and first.is_disabled("Undo")
}

test "a frozen tab doesn't erase the tiles that it missed" {
  set_time_limit(120s)
  other = open_tab("/", browser: "other")
  open_board(other)
  cut_house(other)
  tab = open_tab("/")
  open_board(tab)
  cut_tile(tab, [(0, 0), (1, 0), (0, 1)])
  tab.store(
    :local,
    "lean-the-clay-sketch",
    other.stored(:local, "lean-the-clay-sketch"),
    is_heard: false,
  )
  tab.click("Undo")
  expect parts_shown(tab) == house_shown and tab.is_disabled("Undo") and tab.is_disabled("Redo")
}

test "a finger cuts and removes a tile on a phone, and can slide to a corner before it's lifted" {
  set_time_limit(120s)
  tab = open_blank_tab()
  tab.add_touch_screen()
  tab.resize(390, 800)
  tab.visit("/")
  open_board(tab)
  tab.tap("Blue")
  for (x, y) in [(14.0, 12.0), (14.0, 8.0), (9.0, 12.0), (14.0, 12.0)] {
    tab.finger_down(css("#squares"), x - 1.0, y - 1.0)
    tab.finger_move(css("#squares"), x + 0.2, y + 0.2)
    tab.finger_up()
  }

  expect parts_shown(tab) == ["blue M9,12 14,8 14,12Z"]
  tab.tap("Remove")
  tab.finger_down(css("#squares"), 13.0, 11.0)
  tab.finger_up()
  expect parts_shown(tab) == [] and tab.count(css(".corner")) == 0
}
