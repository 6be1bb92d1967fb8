import ./cover
import ./figures { Figure }
import ./grid { Point }
import ./testing/samples { tile_at }
import ./tile { Move, Push, Tile }

// A figure like a U, with a notch from x = 2 to 4.
const cup = [
  tile_at([(0, 0), (2, 0), (2, 2), (0, 2)]),
  tile_at([(4, 0), (6, 0), (6, 2), (4, 2)]),
  tile_at([(0, 2), (6, 2), (6, 4), (0, 4)]),
]

test "tiles that share an edge or a corner don't overlap" {
  expect not overlap(cup[0], cup[2])
  expect not overlap(cup[0], cup[0].slid(Point { x: 2, y: 2 }))
  expect overlap(cup[0], cup[0])
}

test "tiles that cross overlap, though neither has a corner in the other" {
  expect overlap(cup[2], tile_at([(2, 0), (3, 0), (3, 6), (2, 6)]))
}

test "a tile may lie across a seam of the figure" {
  expect fits_of([tile_at([(0, 1), (2, 1), (2, 4)])], cup) == [:fits]
}

test "a tile that bridges a notch sticks out, though its corners are all inside" {
  expect fits_of([tile_at([(1, 1), (5, 1), (3, 3)])], cup) == [:sticks_out]
}

test "a tile that sits in the notch is loose" {
  expect fits_of([cup[0].slid(Point { x: 2 })], cup) == [:loose]
}

test "both of two overlapping tiles are marked, and no other" {
  expect fits_of([cup[0].slid(Point { y: 1 }), cup[1], cup[2]], cup)
    == [:overlaps, :fits, :overlaps]
}

type Nudge = Int where -1 <= it <= 1
type Meddling = slide(Nudge, Nudge) | turn | lean(Nudge)

fn meddled(tile: Tile, meddling: Meddling) -> Tile {
  move: Move = match meddling {
    :slide(x, y) => :slide(Point { x, y })
    :turn => :turn(:right)
    :lean(notches) => :lean(Push { edge: 0, notches })
  }

  tile.after(move) else tile
}

// The two are worked out in quite different ways, so each is a check on the other.
test "a figure is filled just when every tile fits" (
  figure: Figure,
  changes: List<(u8, Meddling)>,
) {
  var tiles = figure.tiles()
  for (number, meddling) in changes.first_items(6) {
    index = Int(number) % tiles.size
    tiles[index] = meddled(tiles[index], meddling)
    expect cover.fills(tiles, figure.tiles())
      == fits_of(tiles, figure.tiles()).all(fit => fit == :fits)
  }
}
