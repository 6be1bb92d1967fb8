// The tiles and figures that several tests share.
import codec
import crc
import ../cut { Cut, SavedPart }
import ../design { Design }
import ../figures { Clay }
import ../grid { points }
import ../tile { Tile }

pub fn tile_at(pairs: [(Int, Int)]) -> Tile {
  Tile.of(points(pairs)) else panic("those corners don't make a tile")
}

// The first tile of the ram, as it's dealt and drawn. Its edges are the bottom, the left, the top
// and the right.
pub const brow = "M18,11 15,11 15,9 18,9Z"

pub fn cut_of(tiles: [(Clay, List<(Int, Int)>)]) -> Cut {
  Cut.of(tiles.map(((clay, corners)) => SavedPart { clay, corners: points(corners) }))
    else panic("the board refused a tile")
}

pub fn named(name: Str, cut: Cut) -> Design {
  Design.of(name, cut) catch lack { panic("{lack.reason}") }
}

pub const house = cut_of([
  (:red, [(4, 6), (10, 6), (10, 10), (4, 10)]),
  (:brown, [(3, 6), (11, 6), (7, 2)]),
  (:ochre, [(9, 2), (10, 2), (10, 5), (9, 4)]),
])

pub const house_design = named("House", house)

// This was worked out by hand, with the checksum from zlib.
pub const house_code = "032446a6aa4a333672b61492a2a594486f75736524871f75"

pub const house_link = "/#figure={house_code}"

// Each of its tiles' clay and corners, as the cutting board draws them.
pub const house_shown: List<Text> = [
  "red M4,6 10,6 10,10 4,10Z",
  "brown M3,6 7,2 11,6Z",
  "ochre M9,2 10,2 10,5 9,4Z",
]

// The house's code with a change, and a checksum to match.
pub fn forged(from: Str, to: Str) -> Text {
  body = house_code[..house_code.size - 8].replace(from, to)
  with_checksum(codec.from_hex(body) else panic("it isn't hex"))
}

pub fn with_checksum(body: [u8]) -> Text { "{codec.hex(body)}{Int(crc.crc32(0, body)).hex(8)}" }

// Four bars of one shape, round a square hole.
pub const bars = cut_of([
  (:red, [(4, 3), (9, 3), (9, 4), (4, 4)]),
  (:blue, [(9, 3), (10, 3), (10, 8), (9, 8)]),
  (:green, [(5, 8), (10, 8), (10, 9), (5, 9)]),
  (:ochre, [(4, 4), (5, 4), (5, 9), (4, 9)]),
])

pub const bars_design = named("Bars", bars)

// Six rectangles fill the board, and each is cut in two.
pub const patchwork = cut_of([0, 7].flat_map(x => [0, 4, 8].flat_map(y => [
  (Clay.blue, [(x, y), (x + 7, y), (x + 7, y + 4)].list()),
  (Clay.cream, [(x, y), (x + 7, y + 4), (x, y + 4)].list()),
])))

pub const full_board = named("Patchwork", patchwork)

// No push gives either of these a new shape within 9 by 6.
pub const stiff_pair =
  cut_of([(:red, [(1, 0), (6, 1), (5, 5), (0, 3)]), (:blue, [(5, 6), (14, 6), (14, 12), (5, 12)])])

pub const awkward_name = "<b>Zoë & 猫</b> #1?"
