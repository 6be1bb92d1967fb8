// The dialog that explains the game.
import icons { Icon }
import widgets/dialog
import widgets/shortcuts
import ./clay { GlidingSlab }
import ./commands { Command }
import ./drawing
import ./figures { Clay }
import ./game { Piece }
import ./grid { Bounds, Point, points }
import ./handles
import ./strokes { Stroke }
import ./tile { Push, Tile }
import ./viewport { Viewport }

const square = Tile.of(points([(1, 1), (4, 1), (4, 4), (1, 4)])) else panic("it isn't a tile")
const wedge = Tile.of(points([(11, 1), (13, 4), (9, 4)])) else panic("it isn't a tile")
const sampler = Bounds { low: Point {}, high: Point { x: 17, y: 5 } }

pub view HowToPlay(on.close) {
  <dialog.Dialog class="help" aria-label="How to play" on.close={on.close()}>
    <header>
      <h2>"How to play"</h2>
      <button class="ghost icon" aria-label="Close" on.click={on.close()}>
        <Icon name={icons.x}/>
      </button>
    </header>
    <Demonstration/>
    <p>
      "Fill the figure with the tiles, leaving no gap and no overlap. Any way that fills it counts."
    </p>
    <dl class="moves">
      <dt>"Slide"</dt>
      <dd>"Drag a tile. That’s free."</dd>
      <dt>"Turn"</dt>
      <dd>"Tap a tile to pick it up, and tap it again for a quarter turn. That’s free too."</dd>
      <dt>"Lean"</dt>
      <dd>
        "Tap one of a tile’s pins to hold that edge still, and drag the rest along it, like a deck of cards. The area never changes. It costs one push, and Unlean gives that back."
      </dd>
    </dl>
    <p>
      "Every puzzle can be done within its pushes. If you’re stuck, ask for a hint, or watch the solution from the menu."
    </p>
    <p>
      "After a win, “Match your score” deals a new scramble, and allows only the pushes that the win took, or as many as the scramble takes if that’s more."
    </p>
    <details>
      <summary>"Keys"</summary>
      <shortcuts.Sheet commands={Command.all.map(commands.shortcut)}/>
    </details>
    <OwnFigures/>
  </dialog.Dialog>
}

view OwnFigures() {
  <h3>"Figures of your own"</h3>
  <dl class="moves">
    <dt>"Cut"</dt>
    <dd>
      "Open the gallery, and choose “Cut a figure”. Pick a clay, tap a tile’s three or four corners in order, and tap the first again. You can cut twelve tiles, each within 9 by 6 squares either way up. None may have a dent, cross itself, have three corners in a line or overlap another. Remove, Undo and Redo mend mistakes, and an unfinished cut waits for you."
    </dd>
    <dt>"Keep"</dt>
    <dd>
      "Name it, and “Keep it” puts it at the end of the gallery, to play at any level. It needs two tiles or more, and one that can be leaned. A tile that’s marked with a round arrow is only turned and slid."
    </dd>
    <dt>"Send"</dt>
    <dd>
      "In the gallery, each figure has a menu in its corner. “Copy link” gives an address that holds the whole of a kept figure, and a friend who opens it gets the same first scramble."
    </dd>
    <dt>"Change"</dt>
    <dd>
      "A kept figure never changes, but “Cut a copy” starts the board from any figure’s tiles. “Delete” removes a kept one, with its work and pictures."
    </dd>
  </dl>
  <details>
    <summary>"Keys for cutting"</summary>
    <shortcuts.Sheet commands={Stroke.all.map(strokes.shortcut)}/>
  </details>
}

view Demonstration() {
  var is_leaning = false

  task rock {
    loop {
      await sleep(if @is_leaning { 2s } else { 1.2s })
      @is_leaning = not @is_leaning
    }
  }

  <svg
    viewBox={Viewport { bounds: sampler, margin: 0.4 }.view_box()}
    role="img"
    aria-label="A square leans into a long diamond, and a blunt triangle into a horn."
  >
    <path class="dots" d={drawing.grid_dots(sampler)}/>
    <Sample
      clay={:cream}
      tile={square}
      push={Push { edge: 2, notches: if @is_leaning { -4 } else { 0 } }}
    />
    <Sample
      clay={:red}
      tile={wedge}
      push={Push { edge: 1, notches: if @is_leaning { -5 } else { 0 } }}
    />
  </svg>
}

view Sample(clay: Clay, tile: Tile, push: Push) {
  leaned = tile.leaned(push) else return

  <GlidingSlab clay={clay} dealt={tile} piece={Piece { tile: leaned }} time={900ms}/>
  <handles.Clamp edge={tile.edge(push.edge)}/>
}
