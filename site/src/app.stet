// Lean the Clay: a puzzle in which tiles are sheared on a grid until they fill a figure.
import widgets/shortcuts
import widgets/tooltips
import ./board
import ./commands
import ./toolbar

view Page() {
  var listener = shortcuts.Listener()

  <div
    class="studio dark"
    on.keydown={
      if @listener.press(event, commands.available.map(commands.shortcut)) is some(command) {
        commands.run(command)
      }
    }
  >
    <header>
      <h1><img src="/icon.svg" alt=""/>"Lean the Clay"</h1>
    </header>
    <main class="stage"><board.Board/></main>
    <toolbar.Toolbar/>
    <tooltips.Tooltips/>
  </div>
}
