// Lean the Clay: a puzzle in which tiles are sheared on a grid until they fill a figure.
import ./board
import ./toolbar

view Page() {
  <div class="studio dark">
    <header>
      <h1><img src="/icon.svg" alt=""/>"Lean the Clay"</h1>
    </header>
    <main class="stage"><board.Board/></main>
    <toolbar.Toolbar/>
  </div>
}
