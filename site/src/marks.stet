// What's drawn over the tiles to inform the player: areas, hints and overlaps.
import ./drawing
import ./fit { Fit }
import ./hints { Hint }
import ./numbering { Number }
import ./tile { Tile }

// Browsers lay out very small text badly, so a number is set at an ordinary size and scaled down.
const set_size = 16.0

pub view Area(number: Number, ...text) {
  <text
    transform="translate({drawing.pair(number.middle)}) scale({number.em / set_size})"
    font-size={set_size}
    textLength={numbering.width_of(number.text) * set_size}
    lengthAdjust="spacingAndGlyphs"
    aria-hidden="true"
    ...
  >
    {number.text}
  </text>
}

pub view HintMarks(hint: Hint, tile: Tile, shows_how: Bool) {
  <path class="hint-place" d={drawing.polygons([hint.place])}/>
  if shows_how and hint.advice is :lean(push) {
    leaned = tile.leaned(push) else return
    <path class="hint-shape" d={drawing.polygons([leaned])}/>
  }
  if shows_how and hint.advice is (:slide_aside(spot) | :turn_aside(spot)) {
    <path class="hint-room" d={drawing.polygons([spot])}/>
  }
  if shows_how and hint.advice is :slide_aside(spot) {
    <path class="hint-arrow" d={drawing.arrow(drawing.middle_of(tile), drawing.middle_of(spot))}/>
  }
}

// Marks the clay that's doubled up in the figure.
pub view Overlaps(tiles: [Tile], fits: [Fit]) {
  <pattern
    id="hatch"
    width="0.3"
    height="0.3"
    patternUnits="userSpaceOnUse"
    patternTransform="rotate(45)"
  >
    <rect class="hatch-ground" width="0.3" height="0.3"/>
    <rect class="hatch-line" width="0.11" height="0.3"/>
  </pattern>
  for index, tile in tiles key index {
    if fits[index] == :loose { continue }
    under = tiles[..index].filter(other => fit.overlap(other, tile))
    if under.is_empty() { continue }
    <clipPath id="over-{index}"><path d={drawing.polygons([tile])}/></clipPath>
    <path class="overlap" clip-path="url(#over-{index})" d={drawing.polygons(under)}/>
  }
}
