// The bar below the bench.
import ./game { Game }
import ./hand

pub view Toolbar() {
  <footer>
    <Allowance game={hand.preview}/>
  </footer>
}

// Each push is a chip of clay, which leans over once it has been spent.
view Allowance(game: Game) {
  <div class="allowance" class.none-left={game.pushes_left() == 0}>
    <p id="pushes">
      <strong>"{game.pushes_left()}"</strong>" of {game.puzzle.allowance} pushes left"
    </p>
    <div class="chips" aria-hidden="true">
      for chip in 0..game.puzzle.allowance {
        <span class="push" class.spent={chip >= game.pushes_left()}></span>
      }
    </div>
  </div>
}
