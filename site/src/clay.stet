// How clay looks.
import ./drawing { Vec }
import ./figures { Clay }
import ./tile { Tile }

// The stripes are laid on the tile as it was dealt, and go wherever its corners have gone since.
pub view Slab(clay: Clay, dealt: Tile, corners: [Vec]) {
  <g class="slab clay-{clay.name}">
    <path class="body" d={drawing.polygon(corners)}/>
    <g class="grain" transform={drawing.distortion(drawing.corners_of(dealt), corners)}>
      <Stripes tile={dealt}/>
    </g>
    for i, bevel in drawing.bevels(corners, 0.1) key i {
      <path
        class={if bevel.light > 0.0 { "lit" } else { "shaded" }}
        d={bevel.path}
        opacity={0.12 + 0.36 * bevel.light.abs()}
      />
    }
  </g>
}

view Stripes(tile: Tile) {
  <path class="stripe" d={drawing.stripes(tile, 0.34, 0.66)}/>
  <path class="comb" d={drawing.combing(tile)}/>
}
