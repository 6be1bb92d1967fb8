// Helpers for page tests, which use the page as a player does and read back what it draws.
import test_tabs { BrowserTab, css, open_blank_tab }
import vectors { vec2 }
import ./drawing { Vec }
import ./grid { Point }
import ./puzzle { Puzzle, Recipe }
import ./scramble { Scramble }
import ./tile { Move, Push, Tile }

// Without motion, each tile is drawn in its place as soon as it has been moved.
pub fn open_studio(width: Int = 1280, height: Int = 800) -> BrowserTab {
  tab = open_blank_tab()
  tab.set_reduced_motion(true)
  tab.resize(width, height)
  tab.visit("/")
  tab
}

pub fn open_phone(width: Int, height: Int, address: Str = "/") -> BrowserTab {
  tab = open_blank_tab()
  tab.add_touch_screen()
  tab.set_reduced_motion(true)
  tab.resize(width, height)
  tab.visit(address)
  tab
}

pub fn choose(tab: BrowserTab, level: Str, figure: Str) {
  tab.click(css("#chooser"))
  tab.click(level)
  tab.click(css("#figure-{figure}"))
}

// The names in the gallery, in order.
pub fn titles(tab: BrowserTab) -> List<Text> {
  tab.click(css("#chooser"))
  found = tab.texts(css(".figure .title"))
  tab.click("Close")
  found
}

// A tile's corners as they're drawn, such as "M0,0 2,0 2,2Z".
pub fn drawn(tab: BrowserTab, index: Int) -> Text {
  tab.attribute(css("#tile-{index} .body"), "d") else panic("the tile isn't drawn")
}

pub fn numbers_in(text: Str) -> List<F64> {
  spaced = text.replace("M", " ").replace("Z", " ").replace(",", " ")
  spaced.words().list().map(word => word.to_float() else panic("{word} isn't a number"))
}

// The corners of a path that's drawn on the grid.
pub fn corners_in(path: Str) -> List<Point> {
  whole = numbers_in(path).map(number => number.to_int() else panic("{number} is too large"))
  whole.chunks(2).list().map(pair => Point { x: pair[0], y: pair[1] })
}

pub fn tile_drawn(tab: BrowserTab, index: Int) -> Tile {
  Tile.of(corners_in(drawn(tab, index))) else panic("what's drawn isn't a tile")
}

// The bench's size is written out, so that this doesn't rely on the page's own geometry.
pub fn is_on_bench(path: Str, window_width: Int) -> Bool {
  corners_in(path).all(corner => if window_width < 800 {
    -2 <= corner.x <= 16 and -1 <= corner.y <= 27
  } else {
    -10 <= corner.x <= 24 and -2 <= corner.y <= 14
  })
}

pub fn point_to(tab: BrowserTab, x: F64, y: F64) { tab.point_at(css("#board"), x, y) }

pub fn middle_of(tab: BrowserTab, index: Int) -> (F64, F64) {
  corners = numbers_in(drawn(tab, index)).chunks(2).list()
  (corners.sum(it => it[0]) / F64(corners.size), corners.sum(it => it[1]) / F64(corners.size))
}

// Presses the middle of a tile, and moves by some grid squares without letting go.
pub fn pull(tab: BrowserTab, index: Int, right: F64, down: F64) {
  (x, y) = middle_of(tab, index)
  point_to(tab, x, y)
  tab.pointer_down()
  point_to(tab, x + right, y + down)
}

pub fn drag(tab: BrowserTab, index: Int, right: F64, down: F64) {
  pull(tab, index, right, down)
  tab.pointer_up()
}

pub fn tap(tab: BrowserTab, index: Int) { drag(tab, index, 0.0, 0.0) }

// Puts a finger on a spot of the bench, moves it by some grid squares, and lifts it.
pub fn swipe(tab: BrowserTab, spot: Vec, way: Vec) {
  tab.finger_down(css("#board"), spot.x, spot.y)
  tab.finger_move(css("#board"), spot.x + way.x, spot.y + way.y)
  tab.finger_up()
}

pub fn touch(tab: BrowserTab, spot: Vec) { swipe(tab, spot, Vec.zero()) }

// A box on the screen, in grid squares. `reach` is the way from its middle to a corner.
pub data Patch { middle: Vec, reach: Vec }

pub fn patches(tab: BrowserTab, selector: Str) -> List<Patch> {
  board = tab.bounding_box(css("#board"))
  frame = numbers_in(tab.attribute(css("#board"), "viewBox") else panic("there's no viewBox"))
  scale = min(board.width / frame[2], board.height / frame[3])
  board_middle = vec2(board.x + board.width / 2.0, board.y + board.height / 2.0)
  frame_middle = vec2(frame[0] + frame[2] / 2.0, frame[1] + frame[3] / 2.0)
  tab.bounding_boxes(css(selector)).map(box => {
    half = vec2(box.width, box.height) / 2.0
    Patch {
      middle: frame_middle + (vec2(box.x, box.y) + half - board_middle) / scale,
      reach: half / scale,
    }
  })
}

pub fn pushes(tab: BrowserTab) -> Text { tab.texts(css("#pushes")).join("") }

// Holds an edge of a tile, and drags the rest by some grid squares.
pub fn lean(tab: BrowserTab, index: Int, edge: Int, right: F64, down: F64) {
  if tab.count(css("#tile-{index}.selected")) == 0 { tap(tab, index) }
  tab.click(css("#pin-{edge} .head"))
  drag(tab, index, right, down)
}

pub fn headline(tab: BrowserTab) -> Text { tab.texts(css("#headline")).join("") }
pub fn detail(tab: BrowserTab) -> Text { tab.texts(css("#detail")).join("") }

pub fn press_all(tab: BrowserTab, keys: Str) {
  for key in keys.words() { tab.press(key) }
}

// Makes a move with the keyboard, on the tile that's selected.
fn key_move(tab: BrowserTab, tile: Tile, move: Move) {
  match move {
    :slide(way) => {
      for _ in 0..way.x.abs() {
        tab.press(if way.x < 0 { "left" } else { "right" })
      }

      for _ in 0..way.y.abs() {
        tab.press(if way.y < 0 { "up" } else { "down" })
      }
    }
    :turn(turn) => tab.press(if turn == :right { "r" } else { "shift+r" })
    :lean(push) => {
      way = tile.edge(push.edge).stride().times(push.notches)
      for _ in 0..=push.edge { tab.press("e") }
      for _ in 0..push.notches.abs() { tab.press(arrow_for(way)) }
      tab.press("escape")
    }
  }
}

// Makes the moves that reverse one tile's scramble.
pub fn key_home(tab: BrowserTab, scramble: Scramble) {
  for step in scramble.way_back { key_move(tab, step.from, step.move) }
}

// Leans a parallelogram that's just come home one notch too far, and takes that notch back from the
// opposite edge. Returns false for any other tile.
fn spend_spare_push(tab: BrowserTab, scramble: Scramble) -> Bool {
  home = scramble.home
  [a, b, c, d] = home.corners else return false
  if b.minus(a) != c.minus(d) { return false }
  :lean(last) = scramble.way_back.last()?.move else return false
  further = Push { ..last, notches: last.notches.sign() }
  back = Push { edge: (last.edge + 2) % 4, notches: -further.notches }
  leaned = home.leaned(further) else return false
  key_move(tab, home, :lean(further))
  key_move(tab, leaned, :lean(back))
  key_move(tab, leaned, :slide(home.corners[back.edge].minus(leaned.corners[back.edge])))
  true
}

pub fn arrow_for(way: Point) -> Str {
  if way.x != 0 {
    return if way.x < 0 { "left" } else { "right" }
  }

  if way.y < 0 { "up" } else { "down" }
}

// Solves the puzzle that's on the bench, which has to be this one, untouched.
pub fn solve_by_keys(tab: BrowserTab, recipe: Recipe, spare_pushes: Int = 0) {
  var spent = 0
  for scramble in Puzzle.deal(recipe, :wide).scrambles {
    tab.press("n")
    key_home(tab, scramble)
    if spent < spare_pushes and spend_spare_push(tab, scramble) { spent += 1 }
  }
}
