// Everything that a key can do on the cutting board. The shortcuts and the help both read this.
import widgets/shortcuts
import ./cutter
import ./figures { Clay }
import ./grid { Point }

pub table Stroke | label: Str                 | keys: shortcuts.Keys {
  left           | "Move the ring left"       | "left"
  right          | "Move the ring right"      | "right"
  up             | "Move the ring up"         | "up"
  down           | "Move the ring down"       | "down"
  corner         | "Put a corner at the ring" | "enter"
  next_clay      | "Pick the next clay"       | "c"
  next_tile      | "Pick a tile to remove"    | "n"
  remove         | "Remove that tile"         | "delete"
  cancel         | "Drop an unfinished tile"  | "escape"
  undo           | "Undo"                     | "mod+z"
  redo           | "Redo"                     | "mod+shift+z"
}

pub fn shortcut(stroke: Stroke) -> shortcuts.Command<Stroke> {
  shortcuts.Command { id: stroke, label: stroke.label, keys: stroke.keys }
}

// A Mac's Delete key is called Backspace.
pub live available = Stroke.all.filter(is_available).flat_map(stroke => {
  usual = shortcut(stroke)
  if stroke == :remove {
    [usual, shortcuts.Command { ..usual, keys: "backspace" }].list()
  } else {
    [usual].list()
  }
})

fn is_available(stroke: Stroke) -> Bool {
  match stroke {
    // Only the board itself hears Enter, which also presses buttons.
    :corner => false
    :next_tile => not cutter.sketch.cut.parts.is_empty()
    :remove => cutter.picked is not none
    :undo => cutter.can_undo
    :redo => cutter.can_redo
    else => true
  }
}

pub fn run(stroke: Stroke) {
  Window.focus("squares")
  match stroke {
    :left => cutter.nudge(Point { x: -1 })
    :right => cutter.nudge(Point { x: 1 })
    :up => cutter.nudge(Point { y: -1 })
    :down => cutter.nudge(Point { y: 1 })
    :corner => if not cutter.is_removing { cutter.tap() }
    :next_clay => cutter.choose_clay(Clay.all[(Int(cutter.sketch.clay) + 1) % Clay.all.size])
    :next_tile => cutter.pick_next()
    :remove => if cutter.picked is some(index) { cutter.remove(index) }
    :cancel => cutter.cancel()
    :undo => cutter.undo_step()
    :redo => cutter.redo_step()
  }
}
