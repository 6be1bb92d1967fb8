import random { Rng }
import ./figures { Figure }
import ./grid { points }
import ./scramble { random_tile }

pub fn cut_of(tiles: [(Clay, List<(Int, Int)>)]) -> Cut {
  Cut.of(tiles.map(((clay, corners)) => Outline { clay, corners: points(corners) }))
    else panic("the board refused a tile")
}

pub const house = cut_of([
  (:red, [(4, 6), (10, 6), (10, 10), (4, 10)]),
  (:brown, [(3, 6), (11, 6), (7, 2)]),
  (:ochre, [(9, 2), (10, 2), (10, 5), (9, 4)]),
])

// Six rectangles fill the board, and each is cut in two.
pub const patchwork = cut_of([0, 7].flat_map(x => [0, 4, 8].flat_map(y => [
  (Clay.blue, [(x, y), (x + 7, y), (x + 7, y + 4)].list()),
  (Clay.cream, [(x, y), (x + 7, y + 4), (x, y + 4)].list()),
])))

fn refusal_of(cut: Cut, corners: [(Int, Int)]) -> Refusal? {
  var tried = copy cut
  tried.add(:blue, points(corners)) catch refusal {
    expect tried == cut
    return refusal
  }

  none
}

test "each kind of bad tile is refused with its own reason" {
  expect refusal_of(house, [(0, 0), (2, 1), (4, 0), (2, 4)]) == :dented
  expect refusal_of(house, [(2, 4), (4, 0), (2, 1), (0, 0)]) == :dented
  expect refusal_of(house, [(0, 0), (2, 2), (2, 0), (0, 2)]) == :crossed
  expect refusal_of(house, [(0, 0), (1, 1), (2, 2)]) == :in_line
  expect refusal_of(house, [(1, 0), (2, 0), (0, 2), (0, 0)]) == :in_line
  expect refusal_of(house, [(0, 0), (10, 0), (0, 1)]) == :too_large
  expect refusal_of(house, [(0, 0), (7, 0), (0, 7)]) == :too_large
  expect refusal_of(house, [(0, 0), (14, 0), (0, 1)]) == :too_large
  expect refusal_of(house, [(3, 7), (11, 7), (11, 8)]) == :overlapping
  expect refusal_of(house, [(5, 7), (6, 7), (6, 8)]) == :overlapping
  expect refusal_of(house, [(0, 0), (1, 0)]) == :corner_count
  expect refusal_of(house, [(14, 0), (15, 0), (14, 1)]) == :off_board
  expect refusal_of(patchwork, [(0, 0), (1, 0), (0, 1)]) == :too_many
}

test "a tile may touch another, lie apart, or be as large as 9 by 6 either way up" {
  expect refusal_of(house, [(10, 10), (12, 10), (12, 12)]) is none
  expect refusal_of(house, [(0, 0), (1, 0), (0, 1)]) is none
  expect refusal_of(Cut(), [(0, 0), (9, 0), (9, 6), (0, 6)]) is none
  expect refusal_of(Cut(), [(0, 0), (6, 0), (6, 9), (0, 9)]) is none
}

test "a tile is the same from any first corner, and either way round" (luck: u32) {
  var rng = random.new(luck)
  corners = random_tile(edit rng).corners
  for first in 0..corners.size {
    tapped = corners[first..] + corners[..first]
    expect tile_through(tapped) == tile_through(corners)
    expect tile_through(tapped.reversed()) == tile_through(corners)
  }
}

test "the board takes every tile of the nine" {
  parts = each(figures.nine).parts()
  expect Cut.of(outlines(parts))?.parts.size == parts.size
}

test "a cut that's saved comes back, unless it has been altered so that two tiles overlap" {
  saved = json.encode(house)
  expect json.try_decode<Cut>(saved) == house
  expect json.try_decode<Cut>(saved.replace(`"x":9,"y":4`, `"x":8,"y":4`)) is none
}

// Up to twelve tiles. Some are copies of an earlier one's area, so that they can change places.
pub fn random_cut(edit rng: Rng) -> Cut {
  var cut = Cut()
  wanted = rng.between(2, 12)
  while cut.parts.size < 2 {
    for _ in 0..200 {
      if cut.parts.size == wanted { break }
      tile = random_tile(edit rng)
      is_twin = cut.parts.any(part => part.tile.half_squares() == tile.half_squares())
      if not is_twin and cut.parts.size > 2 and rng.below(3) > 0 { continue }
      cut.add(Clay.all[rng.below(Clay.all.size)], tile.corners) catch _ { continue }
    }
  }

  cut
}

pub const bars = cut_of([
  (:red, [(4, 3), (9, 3), (9, 4), (4, 4)]),
  (:blue, [(9, 3), (10, 3), (10, 8), (9, 8)]),
  (:green, [(5, 8), (10, 8), (10, 9), (5, 9)]),
  (:ochre, [(4, 4), (5, 4), (5, 9), (4, 9)]),
])
