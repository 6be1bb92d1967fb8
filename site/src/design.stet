// A figure that a player has cut and named. It never changes, and it's saved and sent as a code.
import codec
import crc
import unicode
import ./cut { Cut, are_sound }
import ./figures { Clay, Part }
import ./grid { Point }

// The parts are in a fixed order, so two designs are equal whatever order they were cut in.
pub type Design { pub readonly name: Text, pub readonly parts: List<Part> }
  claim @parts.size >= 2 and are_sound(@parts)

pub table Lack | reason: Str {
  tiles        | "A figure needs two tiles or more"
  lean         | "A figure needs a tile that can be leaned"
  name         | "A figure needs a name of 1 to 24 characters"
}

pub fn Design.of(typed_name: Str, cut: Cut) -> Design fails Lack {
  claim if succeeds {
    is_permutation(result.parts, cut.parts) and result.name == unicode.trim(typed_name)
  }

  if cut.parts.size < 2 { fail Lack.tiles }
  if not cut.has_tile_to_lean() { fail Lack.lean }
  name = unicode.trim(typed_name)
  if not is_name(name) { fail Lack.name }

  // The largest come first, so that they're at the bottom of any pile.
  Design { name, parts: cut.parts.sorted_by(it => (-it.tile.half_squares(), it.tile.corners)) }
}

// A character is what a reader would count as one. That can have any number of accents, so the
// bytes are limited too, to more than 24 of the longest emoji take. A field can't hold a line
// break.
fn is_name(name: Str) -> Bool {
  name.size <= 1024
    and 1 <= unicode.grapheme_count(name) <= 24
    and not name.has('\n')
    and not name.has('\r')
}

// In hex: the number of parts; for each, its clay, its number of corners, and a digit across and
// a digit down for each of those; the name; and a checksum. Links that have been sent rely on this.
pub fn Design.code(self) -> Text {
  var bytes: List<u8> = [u8(@parts.size)]
  for part in @parts {
    bytes.push(digits(Int(part.clay), part.tile.corners.size))
    for corner in part.tile.corners { bytes.push(digits(corner.x, corner.y)) }
  }

  bytes.extend(@name)
  bytes.put_be32(crc.crc32(0, bytes))
  codec.hex(bytes)
}

fn digits(high: Int, low: Int) -> u8 { u8(16 * high + low) }

// This is none if the code is damaged, or if the board would refuse its figure.
pub fn Design.from_code(code: Str) -> Design? {
  bytes = try codec.from_hex(code)
  if bytes.size < 4 { return none }
  body = bytes[..bytes.size - 4]
  if bytes.be32(body.size) != crc.crc32(0, body) { return none }

  var cut = Cut(), at = 1
  for _ in 0..Int(try body.first()) {
    head = Int(try body.get(at))
    end = at + 1 + head % 16
    if end > body.size { return none }
    corners = body[at + 1..end].map(byte => Point { x: Int(byte / 16), y: Int(byte % 16) })
    cut.add(try Clay.all.get(head / 16), corners) catch _ { return none }
    at = end
  }

  Design.of(try body[at..].utf8(), cut) catch _ { return none }
}

pub Design is StandIn {
  fn stand_in(self) -> Text { @code() }
  fn from_stand_in(take value: Text) -> Design? { Design.from_code(value) }
}
