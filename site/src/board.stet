// The bench, with the figure and the tiles on it.
import ./bench { Bench }
import ./clay
import ./cover
import ./drawing
import ./figures { Figure }
import ./game { Game }
import ./hand
import ./handles
import ./studio

const margin = 0.9

pub view Board() {
  live puzzle = studio.game.puzzle
  live bounds = @puzzle.bench.bounds()

  // The drawing keeps its proportions, so it's scaled by whichever way it fits more tightly.
  fn squares_per_pixel(event: PointerEvent) -> F64 {
    max(
      (F64(@bounds.width()) + 2.0 * margin) / event.width,
      (F64(@bounds.height()) + 2.0 * margin) / event.height,
    )
  }

  <svg
    id="board"
    class.dragging={hand.is_dragging}
    viewBox={drawing.view_box(@bounds, margin)}
    role="application"
    tabindex="0"
    aria-label="The bench. N picks up a tile, E holds an edge, and the arrow keys slide or lean."
    on.pointerdown={if event.target_is_self { hand.press_bench(event) }}
    on.pointermove={hand.follow(event, squares_per_pixel(event))}
    on.pointerup={hand.release(event)}
    on.pointercancel={hand.cancel_drag()}
  >
    <Mold figure={@puzzle.recipe.figure} shows_seams={@puzzle.recipe.level.shows_seams}/>
    <Grid bench={@puzzle.bench}/>
    <Tiles game={hand.preview}/>
    if hand.selected is some(index) { <handles.Handles index={index}/> }
  </svg>
}

view Tiles(game: Game) {
  live parts = game.puzzle.recipe.figure.parts()

  for index in hand.pile {
    <g
      id="tile-{index}"
      class="tile"
      class.selected={hand.selected == index}
      on.pointerdown={hand.press_tile(index, event)}
    >
      <clay.GlidingSlab
        clay={@parts[index].clay}
        dealt={game.puzzle.scrambles[index].tile}
        piece={game.pieces[index]}
        time={170ms}
      />
    </g>
  }
}

// The hollow that the tiles have to fill.
view Mold(figure: Figure, shows_seams: Bool) {
  live tiles = figure.tiles()

  <g class="mold" role="img" aria-label="The outline to fill: {figure.title}">
    <path class="hollow" d={drawing.polygons(@tiles)}/>
    if shows_seams {
      <path class="seams" d={drawing.lines(cover.seams(@tiles))}/>
    }
    <path class="rim" d={drawing.lines(cover.outline(@tiles))}/>
    <path class="markings" d={figures.markings(figure)}/>
  </g>
}

view Grid(bench: Bench) { <path class="dots" d={drawing.grid_dots(bench.bounds())}/> }
