// What a lean and a turn do to a tile, stated apart from the code that does it, for claims to use.
import ./exact { Vector, way }
import ./grid { Point, exact_sweep }
import ./tile { max_span }

part proofs/form

// The way along each of a tile's edges, which is all that a slide leaves unchanged. A triangle's
// fourth edge has no length.
pub spec data Form { a: Vector, b: Vector, c: Vector, d: Vector }

pub spec fn Form.of(corners: [Point]) -> Form {
  require corners.size >= 3

  Form.through(corners[0], corners[1], corners[2], corners[if corners.size == 3 { 0 } else { 3 }])
}

pub spec fn Form.through(a: Point, b: Point, c: Point, d: Point) -> Form {
  Form { a: way(a, b), b: way(b, c), c: way(c, d), d: way(d, a) }
}

// No edge or diagonal is too long, across or down.
pub spec fn Form.is_within_span(self) -> Bool {
  is_short(@a)
    and is_short(@b)
    and is_short(@c)
    and is_short(@d)
    and is_short(@a.plus(@b))
    and is_short(@b.plus(@c))
}

pub spec fn is_short(line: Vector) -> Bool {
  -max_span <= line.x <= max_span and -max_span <= line.y <= max_span
}

pub spec fn Form.turned(self, quarters: Int) -> Form {
  match quarters {
    1 => @turned_right()
    2 => @turned_right().turned_right()
    3 => @turned_right().turned_right().turned_right()
    else => self
  }
}

pub spec fn Form.turned_right(self) -> Form {
  Form { a: @a.turned_right(), b: @b.turned_right(), c: @c.turned_right(), d: @d.turned_right() }
}

pub spec fn Form.leaned(self, edge: Int, notches: Int) -> Form {
  @starting_at(edge).leaned_on_first(notches).starting_at((4 - edge) % 4)
}

// The two far corners slide along the first edge, each in proportion to its height above it. One
// notch is the least such slide in whole numbers, so both are taken in their lowest terms.
pub spec fn Form.leaned_on_first(self, notches: Int) -> Form {
  slide = @a.lowest_terms().times(notches)
  layers = @heights().lowest_terms()
  Form {
    a: @a,
    b: @b.plus(slide.times(layers.x)),
    c: @c.plus(slide.times(layers.y - layers.x)),
    d: @d.plus(slide.times(-layers.y)),
  }
}

// How far the third and fourth corners are from the first edge, times the length of that edge.
pub spec fn Form.heights(self) -> Vector { Vector { x: @a.cross(@b), y: @a.cross(@b.plus(@c)) } }

// The same edges, counted from another one.
pub spec fn Form.starting_at(self, edge: Int) -> Form {
  match edge {
    1 => Form { a: @b, b: @c, c: @d, d: @a }
    2 => Form { a: @c, b: @d, c: @a, d: @b }
    3 => Form { a: @d, b: @a, c: @b, d: @c }
    else => self
  }
}

// In halves of a grid square.
pub spec fn Form.area(self) -> Int { @a.cross(@b) + @c.cross(@d) }

pub spec fn Form.is_closed(self) -> Bool { @a.plus(@b).plus(@c).plus(@d).is_zero() }
