import test_tabs { BrowserTab, css }
import vectors { vec2 }
import ./drawing { Vec }
import ./player { choose, numbers_in, open_studio }

with test_tabs

// The room that a number takes up, in grid squares.
data Label { middle: Vec, reach: Vec }

fn labels(tab: BrowserTab) -> List<Label> {
  board = tab.bounding_box(css("#board"))
  frame = numbers_in(tab.attribute(css("#board"), "viewBox") else panic("there's no viewBox"))
  scale = min(board.width / frame[2], board.height / frame[3])
  board_middle = vec2(board.x + board.width / 2.0, board.y + board.height / 2.0)
  frame_middle = vec2(frame[0] + frame[2] / 2.0, frame[1] + frame[3] / 2.0)
  tab.bounding_boxes(css(".part-area")).map(box => {
    half = vec2(box.width, box.height) / 2.0
    Label {
      middle: frame_middle + (vec2(box.x, box.y) + half - board_middle) / scale,
      reach: half / scale,
    }
  })
}

// Half the width of a painted line, and as much again for a font that's wider than this machine's.
const clearance = 0.2

fn Label.touches(self, spot: Vec) -> Bool {
  gap = spot - @middle
  vec2(max(gap.x.abs() - @reach.x, 0.0), max(gap.y.abs() - @reach.y, 0.0)).length() < clearance
}

test "the fox's eyes, the cat's mouth and the sailboat's portholes have no number on them" {
  (figure, areas, spots) = each(
    ("fox", "6 12 10 12 6 12 10 12", [vec2(6.1, 7.7), vec2(7.9, 7.7)]),
    ("cat", "2 2 10 6 18 12 6 4", [vec2(3.4, 4.8), vec2(4.0, 4.3)]),
    ("boat", "3 14 12½ 18 9", [vec2(4.6, 10.4), vec2(6.0, 10.4)]),
  )

  tab = open_studio(each(1280, 390), 800)
  choose(tab, "Apprentice", figure)
  expect tab.texts(css(".part-area")).join(" ") == areas
  for label in labels(tab) { expect not spots.any(spot => label.touches(spot)) }
}
