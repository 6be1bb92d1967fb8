// Tiles and figures that are drawn at random.
import random { Rng }
import ../cut { Cut }
import ../design { Design }
import ../figures { Clay }
import ../grid { Point }
import ../tile { Tile }
import ./samples { named }

// Any tile that the cutting board would take, wherever it lies on that board.
pub fn random_tile(edit rng: Rng) -> Tile {
  loop {
    (long, short) = (rng.between(1, 9), rng.between(1, 6))
    (width, height) = if rng.below(2) == 0 { (long, short) } else { (short, long) }
    (left, top) = (rng.between(0, 14 - width), rng.between(0, 12 - height))
    count = rng.between(3, 4)
    for _ in 0..30 {
      corners = List.filled_by(count, _ => {
        Point { x: left + rng.between(0, width), y: top + rng.between(0, height) }
      })

      if Tile.of(corners) is some(tile) { return tile }
    }
  }
}

// Up to twelve tiles. Some are copies of an earlier one's area, so that they can change places.
fn random_cut(edit rng: Rng) -> Cut {
  var cut = Cut()
  wanted = rng.between(2, 12)
  while cut.parts.size < 2 {
    for _ in 0..200 {
      if cut.parts.size == wanted { break }
      tile = random_tile(edit rng)
      is_twin = cut.parts.any(part => part.tile.half_squares() == tile.half_squares())
      if not is_twin and cut.parts.size > 2 and rng.below(3) > 0 { continue }
      cut.add(Clay.all[rng.below(Clay.all.size)], tile.corners) catch _ { continue }
    }
  }

  cut
}

pub fn random_design(edit rng: Rng) -> Design {
  loop {
    cut = random_cut(edit rng)
    if cut.has_tile_to_lean() { return named("Random", cut) }
  }
}

// Up to `count` tiles, which are small or thin, and crowded into one corner of the board.
pub fn fiddly_design(edit rng: Rng, count: Int) -> Design {
  var cut = Cut()
  while cut.parts.size < 2 or not cut.has_tile_to_lean() {
    cut = Cut()
    for _ in 0..300 {
      if cut.parts.size == count { break }
      (width, height) = [(1, 1), (2, 2), (3, 2), (1, 8), (8, 1)][rng.below(5)]
      low = Point { x: rng.below(4), y: rng.below(4) }
      corners = List.filled_by(rng.between(3, 4), _ => {
        low.plus(Point { x: rng.between(0, width), y: rng.between(0, height) })
      })

      cut.add(:red, corners) catch _ { continue }
    }
  }

  named("Fiddly", cut)
}

// Up to `count` tiles of one area, any of which may be able to take another's place.
pub fn design_of_twins(edit rng: Rng, count: Int, half_squares: Int) -> Design {
  var cut = Cut()
  while cut.parts.size < 2 or not cut.has_tile_to_lean() {
    cut = Cut()
    corner_count = if half_squares == 1 { 3 } else { rng.between(3, 4) }
    for _ in 0..5000 {
      if cut.parts.size == count { break }
      low = Point { x: rng.below(11), y: rng.below(9) }
      corners =
        List.filled_by(corner_count, _ => low.plus(Point { x: rng.below(5), y: rng.below(5) }))
      if Tile.of(corners)?.half_squares() != half_squares { continue }
      cut.add(:red, corners) catch _ { continue }
    }
  }

  named("Twins", cut)
}
