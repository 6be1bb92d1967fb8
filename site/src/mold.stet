// What's under the tiles: the grid, and the figure that they have to fill.
import ./bench { Bench }
import ./cover
import ./drawing
import ./figures { Figure }
import ./marks { Area }

pub view Grid(bench: Bench) { <path class="dots" d={drawing.grid_dots(bench.bounds())}/> }

pub view Mold(figure: Figure, shows_seams: Bool) {
  live tiles = figure.tiles()

  <g class="mold">
    <path
      class="hollow"
      role="img"
      aria-label="The outline to fill: {figure.title}"
      d={drawing.polygons(@tiles)}
    />
    if shows_seams {
      <path class="seams" d={drawing.lines(cover.seams(@tiles))}/>
      for i, tile in @tiles key i {
        <Area tile={tile} class="part-area"/>
      }
    }
    <path class="rim" d={drawing.lines(cover.outline(@tiles))}/>
    <path class="markings" d={figures.markings(figure)}/>
  </g>
}

// The figure's outline shows faintly through the tiles, so that one can be leaned to meet it.
pub view Rim(figure: Figure) {
  <path class="rim faint" d={drawing.lines(cover.outline(figure.tiles()))}/>
}
