// What the player has hold of. A drag changes nothing in the studio until it's let go.
import vectors { vec2 }
import ./drawing { Vec }
import ./game { Game }
import ./gesture
import ./studio
import ./tile { Move }

// A press that wanders less than this many pixels is a tap.
const tap_radius = 5.0

// What a press does if it turns out to be a tap.
type Tap = nothing | turn

data Drag { pointer: Int, start: Vec, tap: Tap, move: Move? = none }

pub var selected: Int? = none
var drag: Drag? = none

// The tiles that have been picked up, the latest last.
var picked: List<Int> = []

pub live is_dragging = @drag?.move is not none

// The game as it would be if the drag ended now.
pub live preview = with_drag(studio.game)

fn with_drag(take game: Game) -> Game {
  if @selected is some(index) and @drag?.move is some(move) { game.play(index, move) }
  game
}

// The order to draw the tiles in, from the bottom of the pile.
pub live pile = List
  .filled_by(studio.game.pieces.size, index => index)
  .sorted_by(index => @picked.find(index) else -1)

pub fn select(index: Int) {
  if @selected == index { return }
  put_down()
  @selected = index
  @picked.retain(other => other != index)
  @picked.push(index)
}

pub fn put_down() {
  cancel_drag()
  @selected = none
}

pub fn press_tile(index: Int, event: PointerEvent) {
  if not can_press(event) { return }
  tap: Tap = if @selected == index { :turn } else { :nothing }
  select(index)
  @drag = Drag { pointer: event.id, start: position(event), tap }
}

pub fn press_bench(event: PointerEvent) {
  if can_press(event) { put_down() }
}

// A second finger is ignored until the first is lifted.
fn can_press(event: PointerEvent) -> Bool {
  event.button == 0 and (@drag is none or @drag?.pointer == event.id)
}

fn position(event: PointerEvent) -> Vec { vec2(event.client_x, event.client_y) }

pub fn follow(event: PointerEvent, squares_per_pixel: F64) {
  index = @selected else return
  current = @drag else return
  way = position(event) - current.start
  if event.id != current.pointer or (current.move is none and way.length() < tap_radius) { return }
  tile = studio.game.pieces[index].tile
  @drag = Drag {
    ..current,
    move: gesture.slide(tile, studio.game.puzzle.bench, way * squares_per_pixel),
  }
}

pub fn release(event: PointerEvent) {
  index = @selected else return
  if @drag?.pointer != event.id { return }
  ended = @drag.take() else return
  if ended.move is some(move) { return studio.play(index, move) }
  if ended.tap == :turn { studio.play(index, :turn(:right)) }
}

pub fn cancel_drag() { @drag = none }

// A button that's let go over another window is never reported.
task cancel_on_blur {
  loop {
    await Window.wait_for(["blur"])
    cancel_drag()
  }
}
