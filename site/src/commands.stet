// Everything that a button or a key can do. The toolbar, the shortcuts and the help all read this.
import widgets/shortcuts
import ./cutter
import ./gesture
import ./grid { Point }
import ./hand
import ./replay
import ./shown_hint
import ./studio

pub table Command | label: Str                | keys: shortcuts.Keys {
  next_tile       | "Pick up the next tile"   | "n"
  previous_tile   | "Pick up the tile before" | "shift+n"
  next_edge       | "Hold the next edge"      | "e"
  left            | "Slide or lean left"      | "left"
  right           | "Slide or lean right"     | "right"
  up              | "Slide or lean up"        | "up"
  down            | "Slide or lean down"      | "down"
  release         | "Let go"                  | "escape"
  turn_left       | "Turn left"               | "shift+r"
  turn_right      | "Turn right"              | "r"
  unlean          | "Unlean"                  | "u"
  undo            | "Undo"                    | "mod+z"
  redo            | "Redo"                    | "mod+shift+z"
  hint            | "Hint"                    | "h"
  watch           | "Watch the solution"      | ""
  start_over      | "Start over"              | ""
  scramble_again  | "New scramble"            | ""
  match_score     | "Match your score"        | ""
}

pub fn shortcut(command: Command) -> shortcuts.Command<Command> {
  shortcuts.Command { id: command, label: command.label, keys: command.keys }
}

pub live available = Command.all.filter(is_available)

fn is_available(command: Command) -> Bool {
  if cutter.is_open { return false }
  if replay.is_on { return command == :release }
  match command {
    :next_tile | :previous_tile | :hint => not studio.is_solved
    :unlean => hand.selected is some(index) and not studio.game.pieces[index].pushes.is_empty()
    :undo => studio.can_undo
    :redo => studio.can_redo
    :match_score => studio.is_solved
    :watch | :start_over | :scramble_again => true
    else => hand.selected is not none
  }
}

pub fn run(command: Command) {
  if not is_available(command) { return }

  // A tile can be turned while it's being carried, but anything else ends the drag.
  if command is not (:turn_left | :turn_right) or hand.held is not none { hand.cancel_drag() }
  count = studio.game.pieces.size
  match command {
    :next_tile => hand.select(((hand.selected else -1) + 1) % count)
    :previous_tile => hand.select(((hand.selected else 0) + count - 1) % count)
    :release if replay.is_on => replay.stop()
    :release => if hand.held is none { hand.put_down() } else { hand.let_go() }
    :undo => studio.undo_move()
    :redo => studio.redo_move()
    :hint => shown_hint.ask()
    :watch => replay.start()
    :start_over => {
      hand.put_down()
      studio.start_over()
    }
    :scramble_again => {
      hand.put_down()
      studio.scramble_again()
    }
    :match_score => studio.match_score()
    else => if hand.selected is some(index) { run_on_tile(command, index) }
  }
}

fn run_on_tile(command: Command, index: Int) {
  match command {
    :next_edge => hold_next_edge(index)
    :left => nudge(index, Point { x: -1 })
    :right => nudge(index, Point { x: 1 })
    :up => nudge(index, Point { y: -1 })
    :down => nudge(index, Point { y: 1 })
    :turn_left => studio.play(index, :turn(:left))
    :turn_right => studio.play(index, :turn(:right))
    :unlean => studio.unlean(index)
    else => {}
  }
}

// After the last edge comes none at all.
fn hold_next_edge(index: Int) {
  next = (hand.held else -1) + 1
  if next < studio.game.pieces[index].tile.corners.size { hand.hold(next) } else { hand.let_go() }
}

fn nudge(index: Int, arrow: Point) {
  studio.play(index, gesture.nudge(studio.game.pieces[index].tile, hand.held, arrow))
}
