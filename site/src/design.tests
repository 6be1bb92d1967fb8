import random
import ./cut { SavedPart, saved_parts }
import ./grid { points }
import ./testing/generators { random_design }
import ./testing/samples {
  awkward_name, cut_of, forged, house, house_code, named, stiff_pair, with_checksum,
}

test "a name is trimmed, and has 1 to 24 characters as a reader would count them" {
  expect named(" \u{3000}My  House\t", house).name == "My  House"
  for character in ["W", "猫", "e\u{308}", "👨‍👩‍👧‍👦"] {
    expect named(" {character.repeat(24)} ", house).name == character.repeat(24)
    expect Design.of(character.repeat(25), house) fails Lack.name
  }

  for name in ["", "   ", "\u{a0}", "two\nlines", "e{"\u{308}".repeat(600)}"] {
    expect Design.of(name, house) fails Lack.name
  }
}

test "a figure needs two tiles, and one that can be leaned" {
  expect Design.of("One", cut_of([(:red, [(0, 0), (2, 0), (0, 2)])])) fails Lack.tiles
  expect Design.of("Stiff", stiff_pair) fails Lack.lean
  var cut = stiff_pair
  cut.add(:green, points([(0, 10), (2, 10), (0, 12)]))
  expect Design.of("Stiff", cut) succeeds
}

test "a figure is the same in whatever order it was cut, but not with another name or clay" (
  luck: u32,
) {
  var rng = random.new(luck)
  design = random_design(edit rng)
  var drawn =
    saved_parts(design.parts).map(it => SavedPart { ..it, corners: it.corners.reversed() })
  rng.shuffle(edit drawn)
  again = Cut.of(drawn) else panic("the board refused a tile")
  expect named(" Random ", again) == design and named("random", again).code() != design.code()
  drawn[0].clay = if drawn[0].clay == :red { :blue } else { :red }
  expect named("Random", Cut.of(drawn) else panic("it was refused")).code() != design.code()
}

test "a code is what it has always been" { expect named("House", house).code() == house_code }

test "a figure comes back from its code" (luck: u32, name: Text) {
  var rng = random.new(luck)
  cut = Cut.of(saved_parts(random_design(edit rng).parts)) else panic("the board refused a tile")
  design = Design.of(name, cut) catch _ { named(awkward_name, cut) }
  expect Design.from_code(design.code()) == design
}

test "a code that's cut short, or has any digit changed, is refused" {
  for at in 0..house_code.size {
    expect Design.from_code(house_code[..at]) is none
    for digit in 0..16 {
      changed = "{house_code[..at]}{digit.hex(1)}{house_code[at + 1..]}"
      expect (Design.from_code(changed) is none) == (changed != house_code)
    }
  }
}

test "a code whose figure the board would refuse is refused, though its checksum is right" {
  expect Design.from_code(forged("a594", "a494")) is not none
  expect Design.from_code(forged("a594", "a584")) is none        // The chimney overlaps the roof.
  expect Design.from_code(forged("a2a594", "f2f594")) is none    // It's off the board.
  expect Design.from_code(forged("1492", "6492")) is none        // There's no seventh clay.
  expect Design.from_code(forged("486f757365", "2020")) is none  // The name is only spaces.
  expect Design.from_code(forged("486f757365", "ff")) is none    // The name isn't text.
  expect Design.from_code(forged("0324", "0d24")) is none        // There aren't thirteen tiles.
}

test "whatever a code holds, reading it doesn't panic" (at: u8, noise: List<u8>) {
  start = codec.from_hex(house_code) else panic("it isn't hex")
  if Design.from_code(with_checksum(start[..Int(at) % start.size] + noise)) is some(design) {
    expect Design.from_code(design.code()) == design
  }
}
