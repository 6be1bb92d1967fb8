// Lean the Clay: a puzzle in which tiles are sheared on a grid until they fill a figure.
import widgets/dialog
import widgets/shortcuts
import widgets/toasts
import widgets/tooltips
import ./board
import ./commands
import ./cutter
import ./cutting_board
import ./farewell
import ./links { Copier }
import ./masthead
import ./notebook { Notebook }
import ./replay
import ./strokes
import ./studio
import ./toolbar

with Copier = links.BrowserCopier {}

// Only a player's move changes saved work.
claim never uses Notebook.keep except [
  studio.play, studio.unlean, studio.start_over, studio.scramble_again, studio.match_score,
  studio.undo_move, studio.redo_move,
]

view Page() {
  var listener = shortcuts.Listener()

  <div
    class="studio dark"
    on.keydown={
      if cutter.is_open {
        if @listener.press(event, strokes.available) is some(stroke) { strokes.run(stroke) }
      } else if @listener.press(event, commands.available.map(commands.shortcut)) is some(command) {
        commands.run(command)
      }
    }
  >
    <masthead.Masthead/>
    if cutter.is_open {
      <cutting_board.CuttingBoard/>
    } else {
      <main class="stage">
        <board.Board/>
        if studio.is_solved and not replay.is_on { <farewell.Farewell/> }
      </main>
      <toolbar.Toolbar/>
    }
    <tooltips.Tooltips/>
    <toasts.ToastList/>
    <dialog.ConfirmDialog/>
  </div>
}
