// How each tile lies against the figure and the other tiles, to tell the player how it's going.
import ./cover
import ./grid { Edge, Point, sweep }
import ./tile { Tile }

pub type Fit = loose | sticks_out | overlaps | fits

// Tiles that only touch don't overlap.
pub fn overlap(a: Tile, b: Tile) -> Bool {
  not a.edges().any(edge => is_beyond(edge, b.corners))
    and not b.edges().any(edge => is_beyond(edge, a.corners))
}

fn is_beyond(edge: Edge, corners: [Point]) -> Bool {
  corners.all(corner => sweep(edge.from, edge.to, corner) <= 0)
}

// Whether a line passes through the inside of a tile.
fn cuts_through(line: Edge, tile: Tile) -> Bool {
  not is_beyond(line, tile.corners)
    and not is_beyond(line.reversed(), tile.corners)
    and not tile.edges().any(edge => is_beyond(edge, [line.from, line.to]))
}

// The fit of each of the tiles. One that's clear of the figure is loose, whatever it lies on.
pub fn fits_of(tiles: [Tile], figure: [Tile]) -> List<Fit> {
  outline = cover.outline(figure)
  List.filled_by(tiles.size, index => {
    tile = tiles[index]
    if not figure.any(part => overlap(part, tile)) { return :loose }
    if outline.any(line => cuts_through(line, tile)) { return :sticks_out }
    if tiles.size.any_below(other => other != index and overlap(tiles[other], tile)) {
      :overlaps
    } else {
      :fits
    }
  })
}
