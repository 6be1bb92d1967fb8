// The board where a figure is cut, which takes the place of the bench.
import icons { Icon }
import vectors { vec2 }
import ./clay { Slab }
import ./coach
import ./cutter
import ./drawing
import ./figures { Clay, frame }
import ./gesture
import ./grid { Point }
import ./strokes
import ./tile { Tile }
import ./viewport { Viewport }

const squares = Viewport { bounds: frame, margin: 0.6 }

pub view CuttingBoard() {
  live remark = coach.on_cutting(cutter.sketch, cutter.leanable, cutter.is_removing)

  <main class="cutting">
    <div class="stage">
      <Squares/>
      <p id="cursor" aria-live="polite">
        if cutter.picked is some(index) {
          {coach.describe(cutter.sketch.cut.parts[index])}
        } else {
          "{cutter.cursor.x} across, {cutter.cursor.y} down"
        }
      </p>
    </div>
    <div class="panel">
      <div class="coach" role="status">
        <p id="headline" class.complaint={cutter.complaint is not none}>
          {cutter.complaint else @remark.headline}
        </p>
        <p id="detail">{@remark.detail}</p>
      </div>
      <Clays/>
      <Tools/>
      <form on.submit={cutter.keep()}>
        <input
          aria-label="Name"
          placeholder="Name"
          autocomplete="off"
          value={cutter.sketch.name}
          on.input={cutter.set_name(value)}
        />
        <button class="primary">"Keep it"</button>
      </form>
    </div>
  </main>
}

view Squares() {
  // A corner goes where the pointer is lifted, so a finger can slide to the right point first.
  var pressed: Int? = none

  fn point_under(event: PointerEvent) -> Point? {
    gesture.point_on(squares, vec2(event.x, event.y), vec2(event.width, event.height))
  }

  fn follow(event: PointerEvent) {
    if point_under(event) is some(point) and (@pressed is none or @pressed == event.id) {
      cutter.aim(point)
    }
  }

  fn press(event: PointerEvent) {
    if event.button != 0 { return }
    if cutter.is_removing { return cutter.toggle_removing() }
    @pressed = event.id
    follow(event)
  }

  fn release(event: PointerEvent) {
    if @pressed != event.id { return }
    @pressed = none
    cutter.aim(point_under(event) else return)
    cutter.tap()
  }

  <svg
    id="squares"
    class.removing={cutter.is_removing}
    viewBox={squares.view_box()}
    role="application"
    tabindex="0"
    autofocus
    aria-label="The cutting board. The arrow keys move a ring, and Enter puts a corner there."
    on.keydown.enter.prevent={if not event.repeat { strokes.run(:corner) }}
    on.keydown.space.prevent={if not event.repeat { strokes.run(:corner) }}
    on.pointerdown={press(event)}
    on.pointermove={follow(event)}
    on.pointerup={release(event)}
    on.pointercancel={@pressed = none}
  >
    <rect class="ground" width={frame.width()} height={frame.height()}/>
    <Tiles/>
    <path class="dots" d={drawing.grid_dots(frame)}/>
    if not cutter.is_removing { <Corners/> }
  </svg>
}

view Tiles() {
  live parts = cutter.sketch.cut.parts

  fn press(index: Int, event: PointerEvent) {
    if not cutter.is_removing or event.button != 0 { return }
    event.stop_propagation()
    cutter.remove(index)
  }

  // A thin tile is hard to get a finger on, so a press just beside it counts too.
  for index, part in @parts key index {
    <path class="halo" d={drawing.polygons([part.tile])} on.pointerdown={press(index, event)}/>
  }

  for index, part in @parts key index {
    <g id="part-{index}" class="part" on.pointerdown={press(index, event)}>
      <Slab clay={part.clay} dealt={part.tile} corners={drawing.corners_of(part.tile)}/>
    </g>
  }

  for index, part in @parts key index {
    if not cutter.leanable[index] { <OnlyTurned tile={part.tile}/> }
    if cutter.picked == index { <path class="picked" d={drawing.polygons([part.tile])}/> }
  }
}

view OnlyTurned(tile: Tile) {
  <g
    class="only-turned"
    role="img"
    aria-label="Only turned"
    transform="translate({drawing.pair(drawing.middle_of(tile))})"
  >
    <circle r="0.46"/>
    <path d="M.25 .05A.255 .255 0 1 1 .2 -.16M.24 -.3v.17h-.17"/>
  </g>
}

view Corners() {
  live corners = cutter.sketch.corners.map(drawing.at)
  live cursor = drawing.at(cutter.cursor)

  <g class="corners">
    if @corners.last() is some(last) {
      <path class="thread" d="M{@corners.map(drawing.pair).join(" ")}"/>
      <path class="thread slack" d={drawing.line(last, @cursor)}/>
    }
    for i, corner in @corners key i {
      <circle class="corner" cx={corner.x} cy={corner.y} r={if i == 0 { 0.3 } else { 0.18 }}/>
    }
    <circle class="cursor" cx={@cursor.x} cy={@cursor.y} r="0.42"/>
  </g>
}

view Clays() {
  <div class="clays" role="group" aria-label="Clay">
    for clay in Clay.all {
      <button
        class="plain swatch"
        aria-label={clay.label}
        aria-pressed={clay == cutter.sketch.clay}
        on.click={cutter.choose_clay(clay)}
      >
        <svg viewBox="0 0 4 3" aria-hidden="true">
          <Slab clay={clay} dealt={sample} corners={drawing.corners_of(sample)}/>
        </svg>
      </button>
    }
  </div>
}

const sample = Tile.of(grid.points([(1, 0), (4, 0), (3, 3), (0, 3)])) else panic("it isn't a tile")

view Tools() {
  <div class="tools">
    <button
      class="ghost"
      aria-pressed={cutter.is_removing}
      disabled={cutter.sketch.cut.parts.is_empty()}
      on.click={cutter.toggle_removing()}
    >
      <Icon name={icons.eraser}/>"Remove"
    </button>
    <button class="ghost" disabled={not cutter.can_undo} on.click={cutter.undo_step()}>
      <Icon name={icons.undo_2}/>"Undo"
    </button>
    <button class="ghost" disabled={not cutter.can_redo} on.click={cutter.redo_step()}>
      <Icon name={icons.redo_2}/>"Redo"
    </button>
    <button class="ghost" on.click={cutter.close()}><Icon name={icons.log_out}/>"Leave"</button>
  </div>
}
