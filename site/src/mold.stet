// What's under the tiles: the grid, and the figure that they have to fill.
import ./bench { Bench }
import ./cover
import ./drawing
import ./figures { Figure }
import ./marks { Area }
import ./numbering { Number, lines_round }

pub view Grid(bench: Bench) { <path class="dots" d={drawing.grid_dots(bench.bounds())}/> }

pub view Mold(figure: Figure, shows_seams: Bool, numbers: [Number] = []) {
  live tiles = figure.tiles()

  <g class="mold">
    // The hollow widens under a number, so that its edge doesn't show through that either.
    <g class="depth">
      <path
        class="hollow"
        role="img"
        aria-label="The outline to fill: {figure.title()}"
        d={drawing.polygons(@tiles)}
      />
      for i, number in numbers key i {
        (corner, size) = (number.middle - number.half_gap(), number.half_gap() * 2.0)
        <rect x={corner.x} y={corner.y} width={size.x} height={size.y} rx="0.1"/>
      }
    </g>
    if shows_seams {
      <path class="seams" d={lines_round(numbers, cover.seams(@tiles))}/>
    }
    for i, number in numbers key i { <Area number={number} class="part-area"/> }
    <path class="rim" d={lines_round(numbers, cover.outline(@tiles))}/>
    <path class="markings" d={figures.markings(figure)}/>
  </g>
}

// The figure's outline shows faintly through the tiles, so that one can be leaned to meet it.
pub view Rim(figure: Figure, numbers: [Number]) {
  <path class="rim faint" d={lines_round(numbers, cover.outline(figure.tiles()))}/>
}
