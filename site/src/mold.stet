// What's under the tiles: the grid, and the figure that they have to fill.
import vectors { vec2 }
import ./bench { Bench }
import ./cover
import ./drawing
import ./figures { Figure }
import ./marks { Area }

pub view Grid(bench: Bench) { <path class="dots" d={drawing.grid_dots(bench.bounds())}/> }

pub view Mold(figure: Figure, shows_seams: Bool) {
  live tiles = figure.tiles()

  <g class="mold">
    <path
      class="hollow"
      role="img"
      aria-label="The outline to fill: {figure.title()}"
      d={drawing.polygons(@tiles)}
    />
    if shows_seams {
      <path class="seams" d={drawing.lines(cover.seams(@tiles))}/>
      for i, tile in @tiles key i {
        <Area tile={tile} spot={clear_spot(figure, i)} class="part-area"/>
      }
    }
    <path class="rim" d={drawing.lines(cover.outline(@tiles))}/>
    <path class="markings" d={figures.markings(figure)}/>
  </g>
}

// Where a part's number goes, if the figure's markings are painted over that part's middle.
table clear_spot(figure: Figure, part: Int) -> drawing.Vec? {
  :boat    | 3 => vec2(3.3, 10.4)
  :swallow | 4 => vec2(11.35, 5.45)
  :swan    | 1 => vec2(4.65, 2.2)
  :fox     | 3 => vec2(6.15, 8.7)
  :fox     | 7 => vec2(7.85, 8.7)
  :cat     | 3 => vec2(5.25, 4.5)
  _        | _ => none
}

// The figure's outline shows faintly through the tiles, so that one can be leaned to meet it.
pub view Rim(figure: Figure) {
  <path class="rim faint" d={drawing.lines(cover.outline(figure.tiles()))}/>
}
