// What's drawn round the selected tile: a pin for each edge, or else the edge that's held and the
// rails that the other corners slide on.
import ./drawing
import ./gesture { pin_radius }
import ./grid { Edge }
import ./hand
import ./shown_hint
import ./studio
import ./tile { Push, Tile, max_span }

pub data PinPress { edge: Int, event: PointerEvent }

pub view Handles(index: Int, on.press_pin: PinPress) {
  tile = studio.game.pieces[index].tile

  if hand.held is some(edge) {
    <Rails tile={tile} edge={edge}/>
    <Clamp edge={tile.edge(edge)}/>
  }

  // The key lets the pins fade in afresh, once the tile has glided to where they are.
  <g class="pins" class.hidden={hand.is_dragging} key={drawing.polygons([tile])}>
    for number, edge in tile.edges() key number {
      <Pin
        index={index}
        number={number}
        edge={edge}
        on.pointerdown={on.press_pin(PinPress { edge: number, event })}
      />
    }
  </g>
}

view Pin(index: Int, number: Int, edge: Edge, ...g) {
  (from, to) = (drawing.at(edge.from), drawing.at(edge.to))
  degrees = (to.y - from.y).atan2(to.x - from.x).to_degrees()

  <g
    id="pin-{number}"
    class="pin"
    class.held={hand.held == number}
    class.hinted={
      shown_hint.shows_how and shown_hint.hint?.advice is some(:lean(push)) and push.edge == number
    }
    class.spent={
      not studio.game.can_lean(index, number) or studio.game.pieces[index].tile.is_stiff_on(number)
    }
    transform="translate({drawing.pair(from.mix(to, 0.5))}) rotate({degrees})"
    ...
  >
    <circle class="touch-area" cy={-pin_radius} r={pin_radius}/>
    <path class="needle" d="M0,0V-0.3"/>
    <circle class="head" cy="-0.5" r="0.27"/>
    <circle class="dimple" cy="-0.5" r="0.09"/>
  </g>
}

// A batten along the held edge.
pub view Clamp(edge: Edge) {
  (from, to) = (drawing.at(edge.from), drawing.at(edge.to))
  out = drawing.outward(from, to) * 0.1
  overhang = (to - from).normalize_or_zero() * 0.3

  <path class="clamp" d={drawing.line(from + out - overhang, to + out + overhang)}/>
}

// Each corner that can move has a rail, with a stop at every grid point that it can reach.
view Rails(tile: Tile, edge: Int) {
  live reachable = List
    .filled_by(4 * max_span + 1, i => i - 2 * max_span)
    .filter_map(notches => tile.leaned(Push { edge, notches }))

  <g class="rails">
    for corner, layer in tile.layers(tile.edge(edge)) key corner {
      if layer == 0 { continue }
      stops = @reachable.map(leaned => drawing.at(leaned.corners[corner]))
      <path class="rail" d={drawing.line(stops[0], stops[stops.size - 1])}/>
      <path class="stops" d={stops.map(drawing.dot).join("")}/>
    }
  </g>
}
