// The bench, with the figure and the tiles on it.
import ./clay
import ./cover
import ./drawing
import ./figures { Figure }
import ./bench { Bench }
import ./studio

const margin = 0.6

pub view Board() {
  live puzzle = studio.game.puzzle
  live parts = @puzzle.recipe.figure.parts()

  <svg
    id="board"
    viewBox={drawing.view_box(@puzzle.bench.bounds(), margin)}
    role="group"
    aria-label="The bench"
  >
    <Mold figure={@puzzle.recipe.figure} shows_seams={@puzzle.recipe.level.shows_seams}/>
    <Grid bench={@puzzle.bench}/>
    for index, piece in studio.game.pieces key index {
      <g id="tile-{index}" class="tile">
        <clay.Slab
          clay={@parts[index].clay}
          dealt={@puzzle.scrambles[index].tile}
          corners={drawing.corners_of(piece.tile)}
        />
      </g>
    }
  </svg>
}

// The hollow that the tiles have to fill.
view Mold(figure: Figure, shows_seams: Bool) {
  live tiles = figure.tiles()

  <g class="mold" role="img" aria-label="The outline to fill: {figure.title}">
    <path class="hollow" d={drawing.polygons(@tiles)}/>
    if shows_seams {
      <path class="seams" d={drawing.lines(cover.seams(@tiles))}/>
    }
    <path class="rim" d={drawing.lines(cover.outline(@tiles))}/>
    <path class="markings" d={figures.markings(figure)}/>
  </g>
}

view Grid(bench: Bench) { <path class="dots" d={drawing.grid_dots(bench.bounds())}/> }
