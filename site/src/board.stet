// The bench, with the figure and the tiles on it.
import page
import vectors { vec2 }
import ./clay
import ./drawing
import ./game { Game }
import ./gesture { Press, Target }
import ./hand
import ./handles
import ./marks { Area, HintMarks, Overlaps }
import ./mold { Grid, Mold, Rim }
import ./numbering { Number }
import ./picture
import ./replay
import ./screen
import ./shown_hint
import ./studio
import ./viewport { Viewport }

live viewport = Viewport { bounds: studio.game.puzzle.bench.bounds(), margin: 0.9 }

// Every press on the bench comes here, with the thing that the browser gave it to.
fn press(touched: Target, event: PointerEvent) {
  index = hand.selected else return hand.press(touched, event)
  box = page.rect("#board") else panic("the bench isn't drawn")
  pointer = vec2(event.client_x - box.x, event.client_y - box.y)
  spot = @viewport.spot_under(pointer, vec2(box.width, box.height))
  pressed = Press { touched, spot, is_finger: event.touch }
  hand.press(pressed.target(index, studio.game.pieces[index].tile, screen.mark_scale), event)
}

fn follow(event: PointerEvent) {
  hand.follow(event, @viewport.squares_per_pixel(vec2(event.width, event.height)))
}

pub view Board() {
  live puzzle = studio.game.puzzle

  <svg
    id="board"
    class.dragging={hand.is_dragging}
    style.--mark-scale={screen.mark_scale}
    viewBox={@viewport.view_box()}
    role="application"
    tabindex="0"
    aria-label="The bench. N picks up a tile, E holds an edge, and the arrow keys slide or lean."
    on.pointerdown={if event.target_is_self { press(:bench, event) }}
    on.pointermove={follow(event)}
    on.pointerup={hand.release(event)}
    on.pointercancel={hand.cancel_drag()}
  >
    if replay.scene is some(scene) {
      if scene.frame is none and scene.game.is_solved() {
        <picture.Picture game={scene.game}/>
      } else {
        <Replay scene={scene}/>
      }
    } else if studio.is_solved {
      <g class="on-show-{@puzzle.bench.name}"><picture.Picture game={studio.game}/></g>
    } else {
      <Workings/>
    }
  </svg>
}

view Workings() {
  live figure = studio.recipe.figure
  live shows_seams = studio.recipe.level.shows_seams
  live numbers: List<Number> = if @shows_seams {
    numbering.numbers_on(@figure, screen.mark_scale)
  } else {
    []
  }

  <Mold figure={@figure} shows_seams={@shows_seams} numbers={@numbers}/>
  <Grid bench={studio.game.puzzle.bench}/>
  <Tiles key={@figure.id()} game={hand.preview}/>
  <Rim figure={@figure} numbers={@numbers}/>
  if not hand.is_dragging {
    <Overlaps tiles={studio.game.tiles()} fits={studio.fits}/>
  }
  if shown_hint.hint is some(hint) {
    <HintMarks
      hint={hint}
      tile={studio.game.pieces[hint.index].tile}
      shows_how={shown_hint.shows_how}
    />
  }
  if hand.selected is some(index) {
    <Area
      number={Number.on(hand.preview.pieces[index].tile, screen.mark_scale)}
      class="badge-area"
    />
    <handles.Handles index={index} on.press_pin={press(:pin(value.edge), value.event)}/>
  }
}

view Replay(scene: replay.Scene) {
  live game = scene.game
  live figure = @game.puzzle.recipe.figure
  live parts = @figure.parts()

  <Mold figure={@figure} shows_seams={false}/>
  <Grid bench={@game.puzzle.bench}/>
  for index, piece in @game.pieces key index {
    <g id="tile-{index}" class="tile watched">
      <clay.GlidingSlab
        clay={@parts[index].clay}
        dealt={@game.puzzle.scrambles[index].tile}
        piece={piece}
        time={replay.move_time}
      />
    </g>
  }
  if scene.frame is some(frame) and frame.move is :lean(push) {
    <handles.Clamp edge={@game.pieces[frame.index].tile.edge(push.edge)}/>
  }
}

view Tiles(game: Game) {
  live parts = game.puzzle.recipe.figure.parts()

  // A thin tile is hard to get a finger on, so a press just beside it picks it up too.
  for index, tile in game.tiles() key index {
    <path class="halo" d={drawing.polygons([tile])} on.pointerdown={press(:tile(index), event)}/>
  }

  for index in hand.pile {
    <g
      id="tile-{index}"
      class="tile"
      class.settled={studio.fits[index] == :fits}
      class.selected={hand.selected == index}
      on.pointerdown={press(:tile(index), event)}
    >
      <clay.GlidingSlab
        clay={@parts[index].clay}
        dealt={game.puzzle.scrambles[index].tile}
        piece={game.pieces[index]}
        time={170ms}
      />
    </g>
  }
}
