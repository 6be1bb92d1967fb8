// Exact geometry on whole numbers. As on the screen, y points down.
import json { Json }
import ./exact { Vector, way }

// A grid point, or the way from one to another.
pub data Point { x: Int = 0, y: Int = 0 }
pub Point is Json
pub Point is Ordered

pub fn points(pairs: [(Int, Int)]) -> List<Point> { pairs.map(((x, y)) => Point { x, y }) }

pub fn Point.plus(self, other: Point) -> Point { Point { x: @x + other.x, y: @y + other.y } }
pub fn Point.minus(self, other: Point) -> Point { Point { x: @x - other.x, y: @y - other.y } }
pub fn Point.times(self, factor: Int) -> Point { Point { x: @x * factor, y: @y * factor } }
pub fn Point.dot(self, other: Point) -> Int { @x * other.x + @y * other.y }

// Twice the area of a triangle. It's positive if a, b and c go round clockwise, negative if they go
// the other way, and 0 if they're in line.
pub fn sweep(a: Point, b: Point, c: Point) -> Int {
  (b.x - a.x) * (c.y - a.y) - (b.y - a.y) * (c.x - a.x)
}

// The same for claims, whose numbers can't overflow.
pub spec fn exact_sweep(a: Point, b: Point, c: Point) -> Int {
  (b.x - a.x) * (c.y - a.y) - (b.y - a.y) * (c.x - a.x)
}

pub data Edge { from: Point, to: Point }
pub Edge is Ordered

pub fn Edge.reversed(self) -> Edge { Edge { from: @to, to: @from } }

// How many times the edge goes from one grid point to the next.
pub fn Edge.stride_count(self) -> Int { (@to.x - @from.x).gcd(@to.y - @from.y) }

// The way from one grid point on the edge to the next.
pub fn Edge.stride(self) -> Point {
  require @from != @to
  claim result.x * @stride_count() == @to.x - @from.x
  claim result.y * @stride_count() == @to.y - @from.y
  claim result.x * (@to.y - @from.y) == result.y * (@to.x - @from.x)
  claim Vector { x: result.x, y: result.y } == way(@from, @to).lowest_terms()

  count = @stride_count()
  stride = Point { x: (@to.x - @from.x) / count, y: (@to.y - @from.y) / count }
  proof exact.is_in_lowest_terms(way(@from, @to), count, Vector { x: stride.x, y: stride.y })
  stride
}

// An upright rectangle, from its top left corner to its bottom right.
pub data Bounds { low: Point, high: Point }

pub fn Bounds.around(corners: [Point]) -> Bounds {
  require not corners.is_empty()
  claim every corner in corners { result.has(corner) }

  // Each side touches a corner.
  claim any corner in corners { corner.x == result.low.x }
  claim any corner in corners { corner.y == result.low.y }
  claim any corner in corners { corner.x == result.high.x }
  claim any corner in corners { corner.y == result.high.y }

  var low = corners[0], high = corners[0]
  for corner in corners {
    low = Point { x: min(low.x, corner.x), y: min(low.y, corner.y) }
    high = Point { x: max(high.x, corner.x), y: max(high.y, corner.y) }
  }

  Bounds { low, high }
}

pub fn Bounds.has(self, point: Point) -> Bool {
  @low.x <= point.x <= @high.x and @low.y <= point.y <= @high.y
}

pub fn Bounds.nearest(self, point: Point) -> Point {
  Point { x: point.x.clamp(@low.x, @high.x), y: point.y.clamp(@low.y, @high.y) }
}

pub fn Bounds.width(self) -> Int { @high.x - @low.x }
pub fn Bounds.height(self) -> Int { @high.y - @low.y }
