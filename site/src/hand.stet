// What the player has hold of. A drag changes nothing in the studio until it's let go.
import vectors { vec2 }
import ./drawing { Vec }
import ./figures { Figure }
import ./game { Game }
import ./gesture { Target }
import ./puzzle { Level }
import ./studio
import ./tile { Move }

// A press that wanders less than this many pixels is a tap.
const tap_radius = 5.0

// What a press does if it turns out to be a tap.
type Tap = nothing | turn | let_go

data Drag { pointer: Int, start: Vec, tap: Tap, move: Move? = none }

pub var selected: Int? = none

// The edge of the selected tile that's being held still. While there's one, a drag leans the tile.
pub var held: Int? = none

var drag: Drag? = none

// The tiles that have been picked up, the latest last.
var picked: List<Int> = []

pub live is_dragging = @drag?.move is not none

// The game as it would be if the drag ended now.
pub live preview = with_drag(studio.game)

fn with_drag(take game: Game) -> Game {
  if @selected is some(index) and @drag?.move is some(move) { game.play(index, move) }
  game
}

// The order to draw the tiles in, from the bottom of the pile.
pub live pile = List
  .filled_by(studio.game.pieces.size, index => index)
  .sorted_by(index => @picked.find(index) else -1)

pub fn select(index: Int) {
  if @selected == index { return }
  put_down()
  @selected = index
  @picked.retain(other => other != index)
  @picked.push(index)
}

pub fn put_down() {
  let_go()
  @selected = none
}

// Another figure has other tiles, so the hand has to be empty before it's opened.
pub fn turn_to(figure: Figure, level: Level) {
  put_down()
  studio.open(figure, level)
}

pub fn hold(edge: Int) {
  cancel_drag()
  @held = edge
}

pub fn let_go() {
  cancel_drag()
  @held = none
}

pub fn press(target: Target, event: PointerEvent) {
  if not can_press(event) { return }
  match target {
    :tile(index) => press_tile(index, event)
    :pin(edge) => press_pin(edge, event)
    :bench => press_bench(event)
  }
}

fn press_tile(index: Int, event: PointerEvent) {
  tap: Tap = if @selected != index { :nothing } else if @held is none { :turn } else { :let_go }
  select(index)
  begin_drag(event, tap)
}

// A pin can be tapped to hold its edge, or dragged to hold it and lean in one go.
fn press_pin(edge: Int, event: PointerEvent) {
  tap: Tap = if @held == edge { :let_go } else { :nothing }
  hold(edge)
  begin_drag(event, tap)
}

// A small tile is hard to get a finger on, so once an edge is held, a drag anywhere leans it.
fn press_bench(event: PointerEvent) {
  if @held is none { put_down() } else { begin_drag(event, :let_go) }
}

fn begin_drag(event: PointerEvent, tap: Tap) {
  @drag = Drag { pointer: event.id, start: position(event), tap }
}

// A second finger is ignored until the first is lifted.
fn can_press(event: PointerEvent) -> Bool {
  event.button == 0 and (@drag is none or @drag?.pointer == event.id)
}

fn position(event: PointerEvent) -> Vec { vec2(event.client_x, event.client_y) }

pub fn follow(event: PointerEvent, squares_per_pixel: F64) {
  index = @selected else return
  current = @drag else return
  way = position(event) - current.start
  if event.id != current.pointer or (current.move is none and way.length() < tap_radius) { return }
  (tile, travel) = (studio.game.pieces[index].tile, way * squares_per_pixel)
  move = if @held is some(edge) {
    gesture.lean(tile, edge, travel)
  } else {
    gesture.slide(tile, studio.game.puzzle.bench, travel)
  }

  @drag = Drag { ..current, move }
}

pub fn release(event: PointerEvent) {
  index = @selected else return
  if @drag?.pointer != event.id { return }
  ended = @drag.take() else return
  if ended.move is some(move) {
    // An edge stays held until something has come of holding it.
    if studio.play(index, move) { let_go() }
    return
  }

  match ended.tap {
    :nothing => {}
    :turn => studio.play(index, :turn(:right))
    :let_go => let_go()
  }
}

pub fn cancel_drag() { @drag = none }

// A finished picture has no tile to hold.
task put_down_when_solved {
  run while studio.is_solved

  put_down()
}

// A button that's let go over another window is never reported.
task cancel_on_blur {
  loop {
    await Window.wait_for(["blur"])
    cancel_drag()
  }
}
