// How each tile lies against the figure and the other tiles, to tell the player how it's going.
import ./cover { Spot, is_inside, side }
import ./grid { Edge, Point, exact_sweep, sweep }
import ./tile { Tile }

part proofs/fit

pub type Fit = loose | sticks_out | overlaps | fits

// Tiles that only touch don't overlap.
pub fn overlap(a: Tile, b: Tile) -> Bool {
  claim if not result { are_apart(a, b) }

  proof parted_tiles_are_apart(a, b)
  proof parted_tiles_are_apart(b, a)
  not a.edges().any(edge => is_beyond(edge, b.corners))
    and not b.edges().any(edge => is_beyond(edge, a.corners))
}

pub spec fn are_apart(a: Tile, b: Tile) -> Bool {
  every spot: Spot { not (is_inside(a, spot) and is_inside(b, spot)) }
}

fn is_beyond(edge: Edge, corners: [Point]) -> Bool {
  claim result == every corner in corners { exact_sweep(edge.from, edge.to, corner) <= 0 }

  corners.all(corner => sweep(edge.from, edge.to, corner) <= 0)
}

// Whether a line passes through the inside of a tile.
fn cuts_through(line: Edge, tile: Tile) -> Bool {
  not is_beyond(line, tile.corners)
    and not is_beyond(line.reversed(), tile.corners)
    and not tile.edges().any(edge => is_beyond(edge, [line.from, line.to]))
}

// The fit of each of the tiles. One that's clear of the figure is loose, whatever it lies on.
pub fn fits_of(tiles: [Tile], figure: [Tile]) -> List<Fit> {
  outline = cover.outline(figure)
  List.filled_by(tiles.size, index => {
    tile = tiles[index]
    if not figure.any(part => overlap(part, tile)) { return :loose }
    if outline.any(line => cuts_through(line, tile)) { return :sticks_out }
    if tiles.size.any_below(other => other != index and overlap(tiles[other], tile)) {
      :overlaps
    } else {
      :fits
    }
  })
}
