// Uses the page as a player does, with a mouse, a finger or keys.
import test_tabs { BrowserTab, css, open_blank_tab, open_tab }
import ../drawing { Vec }
import ../grid { Point }
import ../puzzle { Puzzle, Recipe }
import ../scramble { Scramble }
import ../tile { Move, Push, Tile }
import ./readings { middle_of }
import ./samples { bars_design, house_code, house_design }
import ./stored { stock }

// Without motion, each tile is drawn in its place as soon as it has been moved.
pub fn open_studio(width: Int = 1280, height: Int = 800) -> BrowserTab {
  tab = open_blank_tab()
  tab.set_reduced_motion(true)
  tab.resize(width, height)
  tab.visit("/")
  tab
}

pub fn open_phone(width: Int, height: Int, address: Str = "/") -> BrowserTab {
  tab = open_blank_tab()
  tab.add_touch_screen()
  tab.set_reduced_motion(true)
  tab.resize(width, height)
  tab.visit(address)
  tab
}

// The gallery has the House and the Bars, and the House is on the bench.
pub fn open_house(level: Str = "Apprentice") -> BrowserTab {
  tab = open_tab("/")
  tab.set_frame_rate(4)
  stock(tab, [house_design, bars_design])
  choose(tab, level, house_code)
  tab
}

pub fn choose(tab: BrowserTab, level: Str, figure: Str) {
  tab.click(css("#chooser"))
  tab.click(level)
  tab.click(css("#figure-{figure}"))
}

pub fn open_board(tab: BrowserTab) {
  tab.click(css("#chooser"))
  tab.click("Cut a figure")
}

// Picks from the menu above the bench.
pub fn pick_from_menu(tab: BrowserTab, label: Str) {
  tab.click("More")
  tab.click(label)
}

// Opens the gallery, and picks from the menu on one figure's card.
pub fn pick_from_card(tab: BrowserTab, title: Str, label: Str) {
  tab.click(css("#chooser"))
  tab.click("More for {title}")
  tab.click(label)
}

pub fn point_to(tab: BrowserTab, x: F64, y: F64) { tab.point_at(css("#board"), x, y) }

// Presses the middle of a tile, and moves by some grid squares without letting go.
pub fn pull(tab: BrowserTab, index: Int, right: F64, down: F64) {
  middle = middle_of(tab, index)
  point_to(tab, middle.x, middle.y)
  tab.pointer_down()
  point_to(tab, middle.x + right, middle.y + down)
}

pub fn drag(tab: BrowserTab, index: Int, right: F64, down: F64) {
  pull(tab, index, right, down)
  tab.pointer_up()
}

pub fn tap(tab: BrowserTab, index: Int) { drag(tab, index, 0.0, 0.0) }

// Puts a finger on a spot of the bench, moves it by some grid squares, and lifts it.
pub fn swipe(tab: BrowserTab, spot: Vec, way: Vec) {
  tab.finger_down(css("#board"), spot.x, spot.y)
  tab.finger_move(css("#board"), spot.x + way.x, spot.y + way.y)
  tab.finger_up()
}

pub fn touch(tab: BrowserTab, spot: Vec) { swipe(tab, spot, Vec.zero()) }

// Holds an edge of a tile, and drags the rest by some grid squares.
pub fn lean(tab: BrowserTab, index: Int, edge: Int, right: F64, down: F64) {
  if tab.count(css("#tile-{index}.selected")) == 0 { tap(tab, index) }
  tab.click(css("#pin-{edge} .head"))
  drag(tab, index, right, down)
}

pub fn press_all(tab: BrowserTab, keys: Str) {
  for key in keys.words() { tab.press(key) }
}

// Presses an arrow for each square of the way, across and then up or down.
pub fn press_arrows(tab: BrowserTab, way: Point) {
  for _ in 0..way.x.abs() {
    tab.press(if way.x < 0 { "left" } else { "right" })
  }

  for _ in 0..way.y.abs() {
    tab.press(if way.y < 0 { "up" } else { "down" })
  }
}

// The step of the one arrow that leans a tile toward `way`.
pub fn arrow_for(way: Point) -> Point {
  if way.x != 0 { Point { x: way.x.sign() } } else { Point { y: way.y.sign() } }
}

// Makes a move with the keyboard, on the tile that's selected.
fn key_move(tab: BrowserTab, tile: Tile, move: Move) {
  match move {
    :slide(way) => press_arrows(tab, way)
    :turn(turn) => tab.press(if turn == :right { "r" } else { "shift+r" })
    :lean(push) => {
      way = tile.edge(push.edge).stride().times(push.notches)
      for _ in 0..=push.edge { tab.press("e") }
      press_arrows(tab, arrow_for(way).times(push.notches.abs()))
      tab.press("escape")
    }
  }
}

// Makes the moves that reverse one tile's scramble.
fn key_home(tab: BrowserTab, scramble: Scramble) {
  for step in scramble.way_back { key_move(tab, step.from, step.move) }
}

// Leans a parallelogram that's just come home one notch too far, and takes that notch back from the
// opposite edge. Returns false for any other tile.
fn spend_spare_push(tab: BrowserTab, scramble: Scramble) -> Bool {
  home = scramble.home
  [a, b, c, d] = home.corners else return false
  if b.minus(a) != c.minus(d) { return false }
  :lean(last) = scramble.way_back.last()?.move else return false
  further = Push { ..last, notches: last.notches.sign() }
  back = Push { edge: (last.edge + 2) % 4, notches: -further.notches }
  leaned = home.leaned(further) else return false
  key_move(tab, home, :lean(further))
  key_move(tab, leaned, :lean(back))
  key_move(tab, leaned, :slide(home.corners[back.edge].minus(leaned.corners[back.edge])))
  true
}

// Solves the puzzle that's on the bench, which has to be this one, untouched.
pub fn solve_by_keys(tab: BrowserTab, recipe: Recipe, spare_pushes: Int = 0) {
  var spent = 0
  for scramble in Puzzle.deal(recipe, :wide).scrambles {
    tab.press("n")
    key_home(tab, scramble)
    if spent < spare_pushes and spend_spare_push(tab, scramble) { spent += 1 }
  }
}
