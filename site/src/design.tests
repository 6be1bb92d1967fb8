import random { Rng }
import ./cut { Outline, cut_of, house, outlines, random_cut }
import ./grid { points }
import ./tile { Tile }

pub fn named(name: Str, cut: Cut) -> Design {
  Design.of(name, cut) catch lack { panic("{lack.reason}") }
}

pub fn random_design(edit rng: Rng) -> Design {
  loop {
    cut = random_cut(edit rng)
    if cut.has_tile_to_lean() { return named("Random", cut) }
  }
}

// Up to `count` tiles, which are small or thin, and crowded into one corner of the board.
pub fn fiddly_design(edit rng: Rng, count: Int) -> Design {
  var cut = Cut()
  while cut.parts.size < 2 or not cut.has_tile_to_lean() {
    cut = Cut()
    for _ in 0..300 {
      if cut.parts.size == count { break }
      (width, height) = [(1, 1), (2, 2), (3, 2), (1, 8), (8, 1)][rng.below(5)]
      low = Point { x: rng.below(4), y: rng.below(4) }
      corners = List.filled_by(rng.between(3, 4), _ => {
        low.plus(Point { x: rng.between(0, width), y: rng.between(0, height) })
      })

      cut.add(:red, corners) catch _ { continue }
    }
  }

  named("Fiddly", cut)
}

// Up to `count` tiles of one area, any of which may be able to take another's place.
pub fn design_of_twins(edit rng: Rng, count: Int, half_squares: Int) -> Design {
  var cut = Cut()
  while cut.parts.size < 2 or not cut.has_tile_to_lean() {
    cut = Cut()
    corner_count = if half_squares == 1 { 3 } else { rng.between(3, 4) }
    for _ in 0..5000 {
      if cut.parts.size == count { break }
      low = Point { x: rng.below(11), y: rng.below(9) }
      corners =
        List.filled_by(corner_count, _ => low.plus(Point { x: rng.below(5), y: rng.below(5) }))
      if Tile.of(corners)?.half_squares() != half_squares { continue }
      cut.add(:red, corners) catch _ { continue }
    }
  }

  named("Twins", cut)
}

pub const awkward_name = "<b>Zoë & 猫</b> #1?"

test "a name is trimmed, and has 1 to 24 characters as a reader would count them" {
  expect named(" \u{3000}My  House\t", house).name == "My  House"
  for character in ["W", "猫", "e\u{308}", "👨‍👩‍👧‍👦"] {
    expect named(" {character.repeat(24)} ", house).name == character.repeat(24)
    expect Design.of(character.repeat(25), house) fails Lack.name
  }

  for name in ["", "   ", "\u{a0}", "two\nlines", "e{"\u{308}".repeat(600)}"] {
    expect Design.of(name, house) fails Lack.name
  }
}

pub const stiff_pair =
  cut_of([(:red, [(1, 0), (6, 1), (5, 5), (0, 3)]), (:blue, [(5, 6), (14, 6), (14, 12), (5, 12)])])

test "a figure needs two tiles, and one that can be leaned" {
  expect Design.of("One", cut_of([(:red, [(0, 0), (2, 0), (0, 2)])])) fails Lack.tiles
  expect Design.of("Stiff", stiff_pair) fails Lack.lean
  var cut = stiff_pair
  cut.add(:green, points([(0, 10), (2, 10), (0, 12)]))
  expect Design.of("Stiff", cut) succeeds
}

test "a figure is the same in whatever order it was cut, but not with another name or clay" (
  luck: u32,
) {
  var rng = random.new(luck)
  design = random_design(edit rng)
  var drawn = outlines(design.parts).map(it => Outline { ..it, corners: it.corners.reversed() })
  rng.shuffle(edit drawn)
  again = Cut.of(drawn) else panic("the board refused a tile")
  expect named(" Random ", again) == design and named("random", again).code() != design.code()
  drawn[0].clay = if drawn[0].clay == :red { :blue } else { :red }
  expect named("Random", Cut.of(drawn) else panic("it was refused")).code() != design.code()
}

// This was worked out by hand, with the checksum from zlib.
pub const house_code = "032446a6aa4a333672b61492a2a594486f75736524871f75"

test "a code is what it has always been" { expect named("House", house).code() == house_code }

test "a figure comes back from its code" (luck: u32, name: Text) {
  var rng = random.new(luck)
  cut = Cut.of(outlines(random_design(edit rng).parts)) else panic("the board refused a tile")
  design = Design.of(name, cut) catch _ { named(awkward_name, cut) }
  expect Design.from_code(design.code()) == design
}

test "a code that's cut short, or has any digit changed, is refused" {
  for at in 0..house_code.size {
    expect Design.from_code(house_code[..at]) is none
    for digit in 0..16 {
      changed = "{house_code[..at]}{digit.hex(1)}{house_code[at + 1..]}"
      expect (Design.from_code(changed) is none) == (changed != house_code)
    }
  }
}

// The house's code with a change, and a checksum to match.
pub fn forged(from: Str, to: Str) -> Text {
  body = house_code[..house_code.size - 8].replace(from, to)
  with_checksum(codec.from_hex(body) else panic("it isn't hex"))
}

fn with_checksum(body: [u8]) -> Text { "{codec.hex(body)}{Int(crc.crc32(0, body)).hex(8)}" }

test "a code whose figure the board would refuse is refused, though its checksum is right" {
  expect Design.from_code(forged("a594", "a494")) is not none
  expect Design.from_code(forged("a594", "a584")) is none        // The chimney overlaps the roof.
  expect Design.from_code(forged("a2a594", "f2f594")) is none    // It's off the board.
  expect Design.from_code(forged("1492", "6492")) is none        // There's no seventh clay.
  expect Design.from_code(forged("486f757365", "2020")) is none  // The name is only spaces.
  expect Design.from_code(forged("486f757365", "ff")) is none    // The name isn't text.
  expect Design.from_code(forged("0324", "0d24")) is none        // There aren't thirteen tiles.
}

test "whatever a code holds, reading it doesn't panic" (at: u8, noise: List<u8>) {
  start = codec.from_hex(house_code) else panic("it isn't hex")
  if Design.from_code(with_checksum(start[..Int(at) % start.size] + noise)) is some(design) {
    expect Design.from_code(design.code()) == design
  }
}
