import ./grid { points }

fn tapped(pairs: [(Int, Int)]) -> (Sketch, Refusal?) {
  var sketch = Sketch {}, refusal: Refusal? = none
  for point in points(pairs) { refusal = sketch.tap(point) }
  (sketch, refusal)
}

test "a corner that's tapped twice counts once, and a lone one is taken back" {
  expect tapped([(0, 0), (2, 0), (2, 0)]) == (Sketch { corners: points([(0, 0), (2, 0)]) }, none)
  expect tapped([(0, 0), (0, 0)]) == (Sketch {}, none)
}

test "two corners make no tile, and a fifth is refused without losing the four" {
  expect tapped([(0, 0), (2, 0), (0, 0)]) == (Sketch {}, some(Refusal.corner_count))
  square = [(0, 0), (2, 0), (2, 2), (0, 2)]
  expect tapped(square + [(0, 1)])
    == (Sketch { corners: points(square) }, some(Refusal.corner_count))
  expect tapped(square + [(0, 1), (0, 0)]).0.cut.tiles().map(it => it.corners) == [points(square)]
}
