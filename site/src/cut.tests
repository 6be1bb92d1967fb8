import random
import ./grid { points }
import ./testing/generators { random_tile }
import ./testing/samples { house, patchwork }

fn refusal_of(cut: Cut, corners: [(Int, Int)]) -> Refusal? {
  var tried = copy cut
  tried.add(:blue, points(corners)) catch refusal {
    expect tried == cut
    return refusal
  }

  none
}

test "each kind of bad tile is refused with its own reason" {
  expect refusal_of(house, [(0, 0), (2, 1), (4, 0), (2, 4)]) == :dented
  expect refusal_of(house, [(2, 4), (4, 0), (2, 1), (0, 0)]) == :dented
  expect refusal_of(house, [(0, 0), (2, 2), (2, 0), (0, 2)]) == :crossed
  expect refusal_of(house, [(0, 0), (1, 1), (2, 2)]) == :in_line
  expect refusal_of(house, [(1, 0), (2, 0), (0, 2), (0, 0)]) == :in_line
  expect refusal_of(house, [(0, 0), (10, 0), (0, 1)]) == :too_large
  expect refusal_of(house, [(0, 0), (7, 0), (0, 7)]) == :too_large
  expect refusal_of(house, [(0, 0), (14, 0), (0, 1)]) == :too_large
  expect refusal_of(house, [(3, 7), (11, 7), (11, 8)]) == :overlapping
  expect refusal_of(house, [(5, 7), (6, 7), (6, 8)]) == :overlapping
  expect refusal_of(house, [(0, 0), (1, 0)]) == :corner_count
  expect refusal_of(house, [(14, 0), (15, 0), (14, 1)]) == :off_board
  expect refusal_of(patchwork, [(0, 0), (1, 0), (0, 1)]) == :too_many
}

test "a tile may touch another, lie apart, or be as large as 9 by 6 either way up" {
  expect refusal_of(house, [(10, 10), (12, 10), (12, 12)]) is none
  expect refusal_of(house, [(0, 0), (1, 0), (0, 1)]) is none
  expect refusal_of(Cut(), [(0, 0), (9, 0), (9, 6), (0, 6)]) is none
  expect refusal_of(Cut(), [(0, 0), (6, 0), (6, 9), (0, 9)]) is none
}

test "a tile is the same from any first corner, and either way round" (luck: u32) {
  var rng = random.new(luck)
  corners = random_tile(edit rng).corners
  for first in 0..corners.size {
    tapped = corners[first..] + corners[..first]
    expect tile_through(tapped) == tile_through(corners)
    expect tile_through(tapped.reversed()) == tile_through(corners)
  }
}

test "the board takes every tile of the nine" {
  parts = each(figures.nine).parts()
  expect Cut.of(saved_parts(parts))?.parts.size == parts.size
}

test "a cut that's saved comes back, unless it has been altered so that two tiles overlap" {
  saved = json.encode(house)
  expect json.try_decode<Cut>(saved) == house
  expect json.try_decode<Cut>(saved.replace(`"x":9,"y":4`, `"x":8,"y":4`)) is none
}
