import random { Rng }
import ./cut { Cut }
import ./grid { Point, points, sweep }
import ./testing/samples { house, named }

// Triangles of half a square each, as many as will go into a small box.
fn packed_figure(edit rng: Rng) -> Figure {
  (width, height) = [(3, 2), (2, 3), (6, 1), (1, 6), (3, 3), (9, 1), (1, 9)][rng.below(7)]
  var cut = Cut()
  for _ in 0..1500 {
    c = List.filled_by(3, _ => Point { x: rng.between(0, width), y: rng.between(0, height) })
    if sweep(c[0], c[1], c[2]).abs() == 1 {
      cut.add(:red, c) catch _ { continue }
    }
  }

  :kept(named("Packed", cut))
}

fn are_apart(numbers: [Number]) -> Bool {
  numbers.size.all_below(i => numbers[..i].all(other => {
    room = numbers[i].half_box() + other.half_box() - (numbers[i].middle - other.middle).abs()
    room.x < 0.0 or room.y < 0.0
  }))
}

test "even a figure that's packed with the smallest tiles has room for every number" {
  var rng = random.new(each(0..40))
  figure = packed_figure(edit rng)
  numbers = numbers_on(figure, 1.5)
  expect numbers.size == figure.tiles().size and are_apart(numbers)
}

test "numbers that have no room are left out, and the rest stay apart" {
  var rng = random.new(each(0..5))
  figure = packed_figure(edit rng)
  numbers = numbers_on(figure, 4.0)
  expect 0 < numbers.size < figure.tiles().size and are_apart(numbers)
}

test "a number that fits stays in the middle of its part, at its usual size" {
  figure = Figure.kept(named("House", house))
  for index, part in figure.tiles()[..2] {
    expect numbers_on(figure, 1.5)[index] == Number.on(part, 1.5)
  }
}

test "a line breaks off only where it would pass through a number" {
  number = Number { text: "1", middle: vec2(2.0, 0.0), em: 1.0 }
  [start, across, down] = points([(0, 0), (4, 0), (0, 4)]) else panic("there are three")
  edges = [Edge { from: start, to: across }, Edge { from: start, to: down }]
  expect lines_round([number], edges) == "M0,0 1.652,0M2.348,0 4,0M0,0 0,4"
}
