// How clay looks.
import ./drawing { Vec }
import ./figures { Clay }
import ./game { Piece }
import ./pose { Pose }
import ./tile { Tile }

// The stripes are laid on the tile as it was dealt, and go wherever its corners have gone since.
pub view Slab(clay: Clay, dealt: Tile, corners: [Vec]) {
  <g class="slab clay-{clay.name}">
    <path class="body" d={drawing.polygon(corners)}/>
    <g class="grain" transform={drawing.distortion(drawing.corners_of(dealt), corners)}>
      <Stripes tile={dealt}/>
    </g>
    <path class="edge" d={drawing.polygon(corners)}/>
    for i, bevel in drawing.bevels(corners, 0.1) key i {
      <path
        class={if bevel.light > 0.0 { "lit" } else { "shaded" }}
        d={bevel.path}
        opacity={0.12 + 0.36 * bevel.light.abs()}
      />
    }
  </g>
}

view Stripes(tile: Tile) {
  <path class="stripe" d={drawing.stripes(tile, 0.34, 0.66)}/>
  <path class="comb" d={drawing.combing(tile)}/>
}

// A slab that glides to each new place and shape of its piece.
pub view GlidingSlab(clay: Clay, dealt: Tile, piece: Piece, time: Duration) {
  var pose = Pose.of(piece)

  task glide {
    restart on piece

    (start, goal) = (@pose, Pose.of(piece))
    if start != goal and not Window.matches_media("(prefers-reduced-motion: reduce)") {
      // The glide is counted from a frame ago, so that a tile which is being dragged never stalls.
      var now = await Window.next_frame()
      began = now - 16.0
      while now - began < F64(time.ms()) {
        left = 1.0 - (now - began) / F64(time.ms())
        @pose = start.toward(goal, 1.0 - left.powi(3))
        now = await Window.next_frame()
      }
    }

    @pose = goal
  }

  <Slab clay={clay} dealt={dealt} corners={@pose.corners()}/>
}
