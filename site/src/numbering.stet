// Where an apprentice's numbers go, and the gaps that the figure's lines leave for them.
import vectors { vec2 }
import ./coach
import ./drawing { Vec }
import ./figures { Figure }
import ./grid { Edge }
import ./tile { Tile }

// A part's area, as it's written there. `em` is the size of its type, in grid squares.
pub data Number { text: Text, middle: Vec, em: F64 }

pub fn Number.on(tile: Tile, mark_scale: F64) -> Number {
  Number { text: coach.area(tile), middle: drawing.middle_of(tile), em: 0.56 * mark_scale }
}

// A number may be made smaller, down to two thirds of its usual height.
const shrinks = [1.0, 0.83, 0.67]

// The clear space round a number, in grid squares. A line needs more, for its own thickness.
const number_margin = 0.01
const line_margin = 0.07

// Thirty were enough for each of 400 figures that were packed with the smallest tiles.
const spreading_rounds = 60

// A number is drawn to this width, in ems, so it takes the same room in every font.
pub fn width_of(text: Str) -> F64 {
  var width = 0.0
  for letter in text.chars {
    width += if letter.is_digit() { 0.556 } else { 0.834 }
  }

  width
}

// The way from its middle to a corner of the box that it's written in.
fn Number.half_box(self) -> Vec { vec2(width_of(@text), 1.15) * (@em / 2.0) }

// The same for the gap that the lines leave round that box.
pub fn Number.half_gap(self) -> Vec { @half_box() + line_margin }

// The area that two numbers' boxes share.
fn Number.overlap(self, other: Number) -> F64 {
  shared = @half_box() + other.half_box() + 2.0 * number_margin - (@middle - other.middle).abs()
  max(shared.x, 0.0) * max(shared.y, 0.0)
}

// The numbers are in the parts' order, apart from any that there's no room for.
pub fn numbers_on(figure: Figure, mark_scale: F64) -> List<Number> {
  parts = figure.tiles()
  if figure is :kept(_) {
    return arrange(parts.map(part => choices_in(part, mark_scale)))
  }

  List.filled_by(parts.size, index => {
    usual = Number.on(parts[index], mark_scale)
    Number { ..usual, middle: clear_spot(figure, index) else usual.middle }
  })
}

// Where a part's number goes, if the figure's markings are painted over that part's middle.
pub table clear_spot(figure: Figure, part: Int) -> Vec? {
  :boat    | 3 => vec2(3.3, 10.4)
  :swallow | 4 => vec2(11.35, 5.45)
  :swan    | 1 => vec2(4.65, 2.2)
  :fox     | 3 => vec2(6.15, 8.7)
  :fox     | 7 => vec2(7.85, 8.7)
  :cat     | 3 => vec2(5.25, 4.5)
  _        | _ => none
}

// Ways to write a part's number with its middle in that part. The best stick out least, and after
// that are largest, and nearest the part's middle.
fn choices_in(part: Tile, mark_scale: F64) -> List<Number> {
  usual = Number.on(part, mark_scale)
  (middle, edges) = (usual.middle, part.edges())
  rim = edges.flat_map(edge => {
    List.filled_by(6, step => drawing.at(edge.from).mix(drawing.at(edge.to), F64(step) / 6.0))
  })

  spots = [middle] + [0.2, 0.4, 0.6, 0.8].flat_map(share => rim.map(it => middle.mix(it, share)))
  shrinks
    .flat_map(shrink => spots.map(spot => Number { ..usual, middle: spot, em: usual.em * shrink }))
    .sorted_by(number => (overhang(number, edges), -number.em, (number.middle - middle).length()))
}

// How far a number's gap reaches over the edges of its part.
fn overhang(number: Number, edges: [Edge]) -> F64 {
  edges.sum(edge => {
    (from, to) = (drawing.at(edge.from), drawing.at(edge.to))
    out = drawing.outward(from, to)
    max((number.middle - from).dot(out) + number.half_gap().dot(out.abs()), 0.0)
  })
}

// Room is found for as many as can have it, at their smallest. Then each takes its best choice that
// touches no other, or is left out if it has none.
fn arrange(choices: [List<Number>]) -> List<Number> {
  var placed = List<Number?>()
  for number in spread(choices.map(smallest)) {
    placed.push(if is_clear(number, placed) { number } else { none })
  }

  for index in placed.sorted_indexes((a, b) => a is none and b is not none) {
    placed[index] = none
    placed[index] = choices[index].first_where(number => is_clear(number, placed))
  }

  placed.filter_map(number => number)
}

fn smallest(choices: [Number]) -> List<Number> {
  choices.filter(number => choices.all(other => number.em <= other.em))
}

fn is_clear(number: Number, placed: [Number?]) -> Bool {
  placed.all(it => it is not some(other) or number.overlap(other) == 0.0)
}

// Numbers that touch take turns to move where they overlap least. The longer two go on touching,
// the more that counts, so in the end they push a third aside.
fn spread(choices: [List<Number>]) -> List<Number> {
  var numbers = choices.map(it => it[0])
  var weights = List.filled(numbers.size, List.filled(numbers.size, 1.0))
  for _ in 0..spreading_rounds {
    for index in 0..numbers.size {
      others = List.filled_by(numbers.size, it => it).filter(it => it != index)
      touched = others.filter(it => numbers[index].overlap(numbers[it]) > 0.0)
      if touched.is_empty() { continue }
      for other in touched { weights[index][other] *= 1.5 }
      numbers[index] = choices[index].min_by(number => {
        others.sum(it => weights[index][it] * number.overlap(numbers[it]))
      }) else panic("a part has no room for its number")
    }
  }

  numbers
}

// The path of some edges, which break off wherever they'd pass through a number.
pub fn lines_round(numbers: [Number], edges: [Edge]) -> Text {
  var path = ""
  for edge in edges {
    (from, to) = (drawing.at(edge.from), drawing.at(edge.to))
    var drawn = 0.0
    for (enters, leaves) in numbers.filter_map(it => it.crossing(from, to)).sorted()
        + [(1.0, 1.0)] {
      if enters > drawn {
        path.add(drawing.line(from.mix(to, drawn), from.mix(to, enters)))
      }

      drawn = max(drawn, leaves)
    }
  }

  path
}

// The shares of its length at which a line enters a number's gap, and leaves it.
fn Number.crossing(self, from: Vec, to: Vec) -> (F64, F64)? {
  var enters = 0.0, leaves = 1.0
  for axis in 0..2 {
    (start, way) = ((from - @middle).component(axis), (to - from).component(axis))
    half = @half_gap().component(axis)
    if way == 0.0 {
      if start.abs() < half { continue }
      return none
    }

    enters = max(enters, -start / way - half / way.abs())
    leaves = min(leaves, -start / way + half / way.abs())
  }

  if enters < leaves { (enters, leaves) } else { none }
}
