// The tiles that a player has cut, and the rules for adding another.
import json { Json }
import ./figures { Clay, Part, frame }
import ./fit { are_apart }
import ./grid { Bounds, Point, sweep }
import ./scramble
import ./shapes
import ./tile { Tile }

pub const max_tiles = 12

pub type Cut { pub readonly parts: List<Part> }
  claim are_sound(@parts)

// There are twelve parts at most, each is on the board and no larger than 9 by 6, and none overlaps
// another.
pub spec fn are_sound(parts: [Part]) -> Bool {
  parts.size <= 12
    and every part in parts { is_small_and_on_board(part.tile) }
    and every i, a in parts {
      every j, b in parts { i == j or are_apart(a.tile, b.tile) }
    }
}

spec fn is_small_and_on_board(tile: Tile) -> Bool {
  every corner in tile.corners { 0 <= corner.x <= 14 and 0 <= corner.y <= 12 }
    and (are_within(tile.corners, 9, 6) or are_within(tile.corners, 6, 9))
}

spec fn are_within(corners: [Point], width: Int, height: Int) -> Bool {
  every a in corners {
    every b in corners { a.x - b.x <= width and a.y - b.y <= height }
  }
}

pub table Refusal | reason: Str {
  too_many        | "There are twelve tiles already"
  corner_count    | "A tile has three or four corners"
  off_board       | "That tile is off the board"
  in_line         | "That tile has three corners in a line"
  crossed         | "That tile crosses itself"
  dented          | "That tile has a dent"
  too_large       | "That tile doesn’t fit within 9 by 6 squares, or 6 by 9"
  overlapping     | "That tile overlaps another"
}

pub fn Cut.new() -> Cut { Cut { parts: [] } }

pub fn Cut.tiles(self) -> List<Tile> { @parts.map(part => part.tile) }

// The corners may go either way round.
pub fn Cut.add(edit self, clay: Clay, corners: [Point]) fails Refusal {
  claim if fails { identical(self, old self) }
  claim if succeeds {
    @parts.size == old @parts.size + 1
      and @parts[..@parts.size - 1] == old @parts
      and @parts[@parts.size - 1].clay == clay
      and is_permutation(@parts[@parts.size - 1].tile.corners, corners)
  }

  if @parts.size >= max_tiles { fail Refusal.too_many }
  tile = tile_through(corners)
  if @parts.any(part => fit.overlap(part.tile, tile)) { fail Refusal.overlapping }
  @parts.push(Part { clay, tile })
}

// Its corners start from the least, so that it's the same tile however they were tapped.
fn tile_through(corners: [Point]) -> Tile fails Refusal {
  claim if succeeds {
    is_small_and_on_board(result) and is_permutation(result.corners, corners)
  }

  count = corners.size
  if count != 3 and count != 4 { fail Refusal.corner_count }
  if not corners.all(corner => frame.has(corner)) { fail Refusal.off_board }
  bends = List.filled_by(count, i => {
    sweep(corners[i], corners[(i + 1) % count], corners[(i + 2) % count])
  })

  if bends.has(0) { fail Refusal.in_line }
  rights = bends.count(bend => bend > 0)
  if rights != 0 and rights != count {
    fail if rights == 2 { Refusal.crossed } else { Refusal.dented }
  }

  if not is_small(corners) { fail Refusal.too_large }
  clockwise = if rights == 0 { corners.reversed() } else { corners.list() }
  tile = Tile.of(from_least(clockwise)) else panic("sound corners made no tile")
  prove every corner in tile.corners { corners.has(corner) }
  tile
}

fn is_small(corners: [Point]) -> Bool {
  require not corners.is_empty()
  claim result == (are_within(corners, 9, 6) or are_within(corners, 6, 9))

  shapes.fits_shelf(Bounds.around(corners))
}

fn from_least(corners: [Point]) -> List<Point> {
  claim is_permutation(result, corners) and every corner in result { corners.has(corner) }

  least = corners.find_where(corner => corners.all(other => corner <= other))
    else panic("no corner is the least")
  corners[least..] + corners[..least]
}

pub fn Cut.remove(edit self, index: Int) {
  require 0 <= index < @parts.size
  claim @parts == old @parts[..index] + old @parts[index + 1..]

  _ = @parts.remove(index)
}

// Whether each tile would be dealt leaned, which depends on the shapes of the others.
pub fn Cut.leanable(self) -> List<Bool> {
  tiles = @tiles()
  tiles.map(tile => scramble.is_dealt_leaned(tile, tiles))
}

pub fn Cut.has_tile_to_lean(self) -> Bool {
  tiles = @tiles()
  tiles.any(tile => scramble.is_dealt_leaned(tile, tiles))
}

// A tile as it's saved, before the board has checked it.
pub data SavedPart is Json { clay: Clay, corners: List<Point> }

pub fn saved_parts(parts: [Part]) -> List<SavedPart> {
  parts.map(part => SavedPart { clay: part.clay, corners: part.tile.corners })
}

// This is none if the board would refuse any of them.
pub fn Cut.of(saved: [SavedPart]) -> Cut? {
  var cut = Cut()
  for part in saved {
    cut.add(part.clay, part.corners) catch _ { return none }
  }

  cut
}

pub Cut is StandIn {
  fn stand_in(self) -> List<SavedPart> { saved_parts(@parts) }
  fn from_stand_in(take value: List<SavedPart>) -> Cut? { Cut.of(value) }
}
