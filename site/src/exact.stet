// Vectors for claims, whose numbers can't overflow. None of this is part of the page.
import ./grid { Point }

// A whole number of any size, for an `any` to range over.
pub spec data Count { value: Int }

pub spec data Vector { x: Int, y: Int }

pub spec fn way(from: Point, to: Point) -> Vector { Vector { x: to.x - from.x, y: to.y - from.y } }

pub spec fn Vector.plus(self, other: Vector) -> Vector {
  Vector { x: @x + other.x, y: @y + other.y }
}

pub spec fn Vector.times(self, factor: Int) -> Vector { Vector { x: @x * factor, y: @y * factor } }
pub spec fn Vector.is_zero(self) -> Bool { @x == 0 and @y == 0 }
pub spec fn Vector.dot(self, other: Vector) -> Int { @x * other.x + @y * other.y }

// This is 0 if the two are parallel, and positive if the other points to the right of this one.
pub spec fn Vector.cross(self, other: Vector) -> Int { @x * other.y - @y * other.x }

pub spec fn Vector.turned_right(self) -> Vector { Vector { x: -@y, y: @x } }

// A vector is `count` strides long. The stride's dot product with `witness` is 1, which shows that
// its two numbers have no common divisor, so it's the shortest whole vector in that direction.
pub spec data Factors { count: Int, stride: Vector, witness: Vector }

// This is Euclid's algorithm, but all that matters about it is in its claims.
pub spec fn Vector.factors(self) -> Factors {
  opaque

  decreases max(@y, -@y)
  claim result.count >= 0 and self == result.stride.times(result.count)
  claim result.stride.dot(result.witness) == 1
  claim if not @is_zero() {
    result.count > 0 and @x % result.count == 0 and @y % result.count == 0
  }

  claim result.count <= max(max(@x, -@x), max(@y, -@y))

  if @y == 0 {
    unit = Vector { x: if @x < 0 { -1 } else { 1 }, y: 0 }
    return Factors { count: max(@x, -@x), stride: unit, witness: unit }
  }

  quotient = @x / @y
  Factors { count, stride, witness } = Vector { x: @y, y: @x % @y }.factors()
  Factors {
    count,
    stride: Vector { x: quotient * stride.x + stride.y, y: stride.x },
    witness: Vector { x: witness.y, y: witness.x - quotient * witness.y },
  }
}

pub spec fn Vector.lowest_terms(self) -> Vector { @factors().stride }

// The code divides a vector by what it takes to be the greatest common divisor.
pub proof fn is_in_lowest_terms(whole: Vector, count: Int, stride: Vector) {
  spec found = whole.factors()

  require count > 0 and whole == stride.times(count)
  require found.count > 0 and count % found.count == 0

  claim whole.lowest_terms() == stride

  count_is_dot(whole)
  prove found.count == count * stride.dot(found.witness)
  prove found.count == count
}

// No grid point lies between the ends of a stride.
pub proof fn parallel_is_multiple(whole: Vector, other: Vector) {
  require not whole.is_zero() and whole.cross(other) == 0
  claim other == whole.lowest_terms().times(other.dot(whole.factors().witness))

  spec (stride, witness) = (whole.lowest_terms(), whole.factors().witness)
  prove stride.cross(other) == 0
  prove other.x * stride.dot(witness) - stride.x * other.dot(witness)
    == -witness.y * stride.cross(other)
  prove other.y * stride.dot(witness) - stride.y * other.dot(witness)
    == witness.x * stride.cross(other)
}

pub proof fn lowest_terms_turn(whole: Vector) {
  require not whole.is_zero()
  claim whole.turned_right().lowest_terms() == whole.lowest_terms().turned_right()

  spec (plain, turned) = (whole.factors(), whole.turned_right().factors())

  // Each count is a multiple of the other.
  prove plain.count == turned.count by {
    count_is_dot(whole.turned_right())
    count_is_dot(whole)
    prove turned.count == plain.count * plain.stride.turned_right().dot(turned.witness)
    prove plain.count == turned.count * turned.stride.dot(plain.witness.turned_right())
  }

  is_in_lowest_terms(whole.turned_right(), plain.count, plain.stride.turned_right())
}

proof fn count_is_dot(whole: Vector) {
  claim whole.factors().count == whole.dot(whole.factors().witness)

  spec found = whole.factors()
  prove found.stride.times(found.count).dot(found.witness)
    == found.count * found.stride.dot(found.witness)
}

pub proof fn lowest_terms_are_lowest(whole: Vector) {
  require not whole.is_zero()

  spec stride = whole.lowest_terms()
  claim stride.factors().count == 1
  claim max(stride.x, -stride.x) <= max(whole.x, -whole.x)
    and max(stride.y, -stride.y) <= max(whole.y, -whole.y)

  spec (found, witness) = (stride.factors(), whole.factors().witness)
  prove found.stride.times(found.count).dot(witness) == found.count * found.stride.dot(witness)
}

pub proof fn parallel_strides_match(a: Vector, b: Vector) {
  require a.factors().count == 1 and b.factors().count == 1 and a.cross(b) == 0
  claim b == a or b == a.times(-1)

  parallel_is_multiple(a, b)
  spec (factor, witness) = (b.dot(a.factors().witness), b.factors().witness)
  prove b == a.times(factor)
  prove a.times(factor).dot(witness) == factor * a.dot(witness)
  prove factor == 1 or factor == -1
}

pub proof fn reversed_stride_is_lowest(stride: Vector) {
  require stride.factors().count == 1
  claim stride.times(-1).factors().count == 1

  spec (found, witness) = (stride.times(-1).factors(), stride.factors().witness)
  prove found.stride.times(found.count).dot(witness) == found.count * found.stride.dot(witness)
}
