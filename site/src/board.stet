// The bench, with the figure and the tiles on it.
import ./bench { Bench }
import ./clay
import ./coach
import ./cover
import ./drawing
import ./figures { Figure }
import ./fit { Fit }
import ./game { Game }
import ./hand
import ./handles
import ./helper
import ./hints { Hint }
import ./picture
import ./replay
import ./studio
import ./tile { Tile }

const margin = 0.9

pub view Board() {
  live puzzle = studio.game.puzzle
  live bounds = @puzzle.bench.bounds()

  // The drawing keeps its proportions, so it's scaled by whichever way it fits more tightly.
  fn squares_per_pixel(event: PointerEvent) -> F64 {
    max(
      (F64(@bounds.width()) + 2.0 * margin) / event.width,
      (F64(@bounds.height()) + 2.0 * margin) / event.height,
    )
  }

  <svg
    id="board"
    class.dragging={hand.is_dragging}
    viewBox={drawing.view_box(@bounds, margin)}
    role="application"
    tabindex="0"
    aria-label="The bench. N picks up a tile, E holds an edge, and the arrow keys slide or lean."
    on.pointerdown={if event.target_is_self { hand.press_bench(event) }}
    on.pointermove={hand.follow(event, squares_per_pixel(event))}
    on.pointerup={hand.release(event)}
    on.pointercancel={hand.cancel_drag()}
  >
    if replay.scene is some(scene) {
      if scene.frame is none and scene.game.is_solved() {
        <picture.Picture game={scene.game}/>
      } else {
        <Replay scene={scene}/>
      }
    } else if studio.is_solved {
      <g class="on-show-{@puzzle.bench.name}"><picture.Picture game={studio.game}/></g>
    } else {
      <Workings/>
    }
  </svg>
}

view Workings() {
  <Mold figure={studio.recipe.figure} shows_seams={studio.recipe.level.shows_seams}/>
  <Grid bench={studio.game.puzzle.bench}/>
  <Tiles key={studio.recipe.figure.name} game={hand.preview}/>
  <Rim figure={studio.recipe.figure}/>
  if not hand.is_dragging {
    <Overlaps tiles={studio.game.tiles()} fits={studio.fits}/>
  }
  if helper.hint is some(hint) { <HintMarks hint={hint}/> }
  if hand.selected is some(index) {
    <Area tile={hand.preview.pieces[index].tile} class="badge-area"/>
    <handles.Handles index={index}/>
  }
}

view Replay(scene: replay.Scene) {
  live game = scene.game
  live figure = @game.puzzle.recipe.figure
  live parts = @figure.parts()

  <Mold figure={@figure} shows_seams={false}/>
  <Grid bench={@game.puzzle.bench}/>
  for index, piece in @game.pieces key index {
    <g id="tile-{index}" class="tile watched">
      <clay.GlidingSlab
        clay={@parts[index].clay}
        dealt={@game.puzzle.scrambles[index].tile}
        piece={piece}
        time={replay.move_time}
      />
    </g>
  }
  if scene.frame is some(frame) and frame.move is :lean(push) {
    <handles.Clamp edge={@game.pieces[frame.index].tile.edge(push.edge)}/>
  }
}

view Tiles(game: Game) {
  live parts = game.puzzle.recipe.figure.parts()

  // A thin tile is hard to get a finger on, so a press just beside it picks it up too.
  for index, tile in game.tiles() key index {
    <path class="halo" d={drawing.polygons([tile])} on.pointerdown={hand.press_tile(index, event)}/>
  }

  for index in hand.pile {
    <g
      id="tile-{index}"
      class="tile"
      class.settled={studio.fits[index] == :fits}
      class.selected={hand.selected == index}
      on.pointerdown={hand.press_tile(index, event)}
    >
      <clay.GlidingSlab
        clay={@parts[index].clay}
        dealt={game.puzzle.scrambles[index].tile}
        piece={game.pieces[index]}
        time={170ms}
      />
    </g>
  }
}

// The hollow that the tiles have to fill.
view Mold(figure: Figure, shows_seams: Bool) {
  live tiles = figure.tiles()

  <g class="mold">
    <path
      class="hollow"
      role="img"
      aria-label="The outline to fill: {figure.title}"
      d={drawing.polygons(@tiles)}
    />
    if shows_seams {
      <path class="seams" d={drawing.lines(cover.seams(@tiles))}/>
      for i, tile in @tiles key i {
        <Area tile={tile} class="part-area"/>
      }
    }
    <path class="rim" d={drawing.lines(cover.outline(@tiles))}/>
    <path class="markings" d={figures.markings(figure)}/>
  </g>
}

// The figure's outline shows faintly through the tiles, so that one can be leaned to meet it.
view Rim(figure: Figure) {
  <path class="rim faint" d={drawing.lines(cover.outline(figure.tiles()))}/>
}

view Area(tile: Tile, ...text) {
  middle = drawing.middle(drawing.corners_of(tile))

  // Browsers lay out very small text badly, so this is set at an ordinary size and scaled down.
  <text transform="translate({drawing.pair(middle)}) scale(0.035)" aria-hidden="true" ...>
    {coach.area(tile)}
  </text>
}

view HintMarks(hint: Hint) {
  <path class="hint-place" d={drawing.polygons([hint.place])}/>
  if helper.shows_how and hint.advice is :lean(push) {
    leaned = studio.game.pieces[hint.index].tile.leaned(push) else return
    <path class="hint-shape" d={drawing.polygons([leaned])}/>
  }
}

// Marks the clay that's doubled up in the figure.
view Overlaps(tiles: [Tile], fits: [Fit]) {
  <pattern
    id="hatch"
    width="0.3"
    height="0.3"
    patternUnits="userSpaceOnUse"
    patternTransform="rotate(45)"
  >
    <rect class="hatch-ground" width="0.3" height="0.3"/>
    <rect class="hatch-line" width="0.11" height="0.3"/>
  </pattern>
  for index, tile in tiles key index {
    if fits[index] == :loose { continue }
    under = tiles[..index].filter(other => fit.overlap(other, tile))
    if under.is_empty() { continue }
    <clipPath id="over-{index}"><path d={drawing.polygons([tile])}/></clipPath>
    <path class="overlap" clip-path="url(#over-{index})" d={drawing.polygons(under)}/>
  }
}

view Grid(bench: Bench) { <path class="dots" d={drawing.grid_dots(bench.bounds())}/> }
