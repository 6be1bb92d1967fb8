// A finished figure, glazed and painted, on a disc of sky.
import ./clay
import ./drawing
import ./figures { Figure }
import ./game { Game }

pub view Picture(game: Game) {
  live figure = game.puzzle.recipe.figure

  <g class="picture" role="img" aria-label="The finished {@figure.noun() else @figure.title()}">
    <g class="sky">
      <circle cx="7" cy="6" r="8.3" fill={figures.sky(@figure)}/>
      <circle class="ring" cx="7" cy="6" r="7.85"/>
    </g>
    <g class="fired">
      for index, part in @figure.parts() key index {
        <clay.Slab
          clay={part.clay}
          dealt={game.puzzle.scrambles[index].tile}
          corners={drawing.corners_of(game.pieces[index].tile)}
        />
      }
    </g>
    <path class="paint" d={figures.markings(@figure)}/>
  </g>
}
