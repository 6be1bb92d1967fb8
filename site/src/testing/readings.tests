// Reads back what the page shows.
import test_tabs { BoundingBox, BrowserTab, css, wait }
import vectors { vec2 }
import ../drawing { Vec }
import ../figures { Clay }
import ../grid { Point }
import ../tile { Tile }

pub fn headline(tab: BrowserTab) -> Text { tab.texts(css("#headline")).join("") }

pub fn detail(tab: BrowserTab) -> Text { tab.texts(css("#detail")).join("") }

pub fn pushes(tab: BrowserTab) -> Text { tab.texts(css("#pushes")).join("") }

// The names in the gallery, in order.
pub fn titles(tab: BrowserTab) -> List<Text> {
  tab.click(css("#chooser"))
  found = tab.texts(css(".figure .title"))
  tab.click("Close")
  found
}

// The path of the one thing that a selector matches.
pub fn mark(tab: BrowserTab, selector: Str) -> Text {
  tab.attribute(css(selector), "d") else panic("{selector} isn't drawn")
}

// A tile's corners as they're drawn, such as "M0,0 2,0 2,2Z".
pub fn drawn(tab: BrowserTab, index: Int) -> Text { mark(tab, "#tile-{index} .body") }

// Every tile, once it has glided to its place.
pub fn tiles_shown(tab: BrowserTab) -> List<Text> {
  wait(1s)
  List.filled_by(tab.count(css(".tile")), index => drawn(tab, index))
}

pub fn numbers_in(text: Str) -> List<F64> {
  spaced = text.replace("M", " ").replace("Z", " ").replace(",", " ")
  spaced.words().list().map(word => word.to_float() else panic("{word} isn't a number"))
}

// The corners of a path that's drawn on the grid.
pub fn corners_in(path: Str) -> List<Point> {
  whole = numbers_in(path).map(number => number.to_int() else panic("{number} is too large"))
  whole.chunks(2).list().map(pair => Point { x: pair[0], y: pair[1] })
}

pub fn tile_drawn(tab: BrowserTab, index: Int) -> Tile {
  Tile.of(corners_in(drawn(tab, index))) else panic("what's drawn isn't a tile")
}

pub fn middle_of(tab: BrowserTab, index: Int) -> Vec {
  corners = numbers_in(drawn(tab, index)).chunks(2).list()
  vec2(corners.sum(it => it[0]), corners.sum(it => it[1])) / F64(corners.size)
}

// The bench's size is written out, so that this doesn't rely on the page's own geometry.
pub fn is_on_bench(path: Str, window_width: Int) -> Bool {
  corners_in(path).all(corner => if window_width < 800 {
    -2 <= corner.x <= 16 and -1 <= corner.y <= 27
  } else {
    -10 <= corner.x <= 24 and -2 <= corner.y <= 14
  })
}

// A box on the screen, in grid squares. `half_box` is the way from its middle to a corner.
pub data Patch { middle: Vec, half_box: Vec }

pub fn patches(tab: BrowserTab, selector: Str) -> List<Patch> {
  board = tab.bounding_box(css("#board"))
  frame = numbers_in(tab.attribute(css("#board"), "viewBox") else panic("there's no viewBox"))
  scale = min(board.width / frame[2], board.height / frame[3])
  board_middle = vec2(board.x + board.width / 2.0, board.y + board.height / 2.0)
  frame_middle = vec2(frame[0] + frame[2] / 2.0, frame[1] + frame[3] / 2.0)
  tab.bounding_boxes(css(selector)).map(box => {
    half = vec2(box.width, box.height) / 2.0
    Patch {
      middle: frame_middle + (vec2(box.x, box.y) + half - board_middle) / scale,
      half_box: half / scale,
    }
  })
}

pub fn is_within(inner: BoundingBox, outer: BoundingBox) -> Bool {
  outer.x <= inner.x <= inner.x + inner.width <= outer.x + outer.width
    and outer.y <= inner.y <= inner.y + inner.height <= outer.y + outer.height
}

// Each tile on the cutting board, as its clay and its corners.
pub fn parts_shown(tab: BrowserTab) -> List<Text> {
  List.filled_by(tab.count(css(".part")), index => {
    clay = Clay.all.first_where(it => tab.count(css("#part-{index} .clay-{it.name}")) == 1)
    "{clay?.name else ""} {tab.attribute(css("#part-{index} .body"), "d") else ""}"
  })
}
