// A tile of clay, and the three things that can be done to it: a push, a turn and a slide.
import json { Json }
import ./exact { Count, Vector, way }
import ./form { Form }
import ./grid { Bounds, Edge, Point, exact_sweep, sweep }

part proofs/tile

// Clay stretches only so far. No tile is wider or taller than this, so each one fits on the bench.
pub const max_span = 12

// A push holds one edge still, and slides the rest of the tile along it by a number of notches. A
// notch is the shortest slide that brings every corner to a grid point again.
pub data Push { edge: Int where 0 <= it < 4, notches: Int where -99 <= it <= 99 }
pub Push is Json

pub fn Push.reversed(self) -> Push { Push { edge: @edge, notches: -@notches } }

// A convex triangle or quadrilateral, whose corners go round clockwise. They are Points, so they
// can't be anywhere but on the grid.
pub type Tile { pub readonly corners: List<Point> }
  claim is_convex(@corners)
  claim is_within_span(@corners)

spec fn is_convex(c: [Point]) -> Bool {
  (c.size == 3 or c.size == 4)
    and exact_sweep(c[0], c[1], c[2]) > 0
    and if c.size == 4 {
      exact_sweep(c[1], c[2], c[3]) > 0
        and exact_sweep(c[2], c[3], c[0]) > 0
        and exact_sweep(c[3], c[0], c[1]) > 0
    }
}

spec fn is_within_span(corners: [Point]) -> Bool {
  every a in corners {
    every b in corners { a.x - b.x <= max_span and a.y - b.y <= max_span }
  }
}

// Twice a tile's area, by the shoelace formula.
pub spec fn exact_area(tile: Tile) -> Int {
  c = tile.corners
  last = c[c.size - 1]
  (c[0].x * c[1].y - c[1].x * c[0].y)
    + (c[1].x * c[2].y - c[2].x * c[1].y)
    + (c[2].x * last.y - last.x * c[2].y)
    + (last.x * c[0].y - c[0].x * last.y)
}

pub spec fn Tile.form(self) -> Form {
  claim result.is_within_span()

  Form.of(@corners)
}

// This is none unless the corners make a tile.
pub fn Tile.of(take corners: List<Point>) -> Tile? {
  size = corners.size
  if size != 3 and size != 4 { return none }
  bends_one_way = size.all_below(i => {
    sweep(corners[i], corners[(i + 1) % size], corners[(i + 2) % size]) > 0
  })

  if bends_one_way and fits_span(corners) { Tile { corners } } else { none }
}

fn fits_span(corners: [Point]) -> Bool {
  claim result == is_within_span(corners)

  corners.all(a => corners.all(b => a.x - b.x <= max_span and a.y - b.y <= max_span))
}

// The area in halves of a grid square, of which there's always a whole number.
pub fn Tile.half_squares(self) -> Int {
  claim result == exact_area(self)

  c = @corners
  sweep(c[0], c[1], c[2]) + sweep(c[0], c[2], c[c.size - 1])
}

pub fn Tile.bounds(self) -> Bounds { Bounds.around(@corners) }

// An edge has the number of the corner that it starts from.
pub fn Tile.edge(self, index: Int) -> Edge {
  require 0 <= index < @corners.size

  Edge {
    from: @corners[index],
    to: @corners[if index + 1 == @corners.size { 0 } else { index + 1 }],
  }
}

pub fn Tile.edges(self) -> List<Edge> { List.filled_by(@corners.size, index => @edge(index)) }

// Think of the tile as a deck of cards that lies on the held edge, with the thickest cards that put
// every corner on one. This gives each corner's card, counting from 0 at that edge.
pub fn Tile.layers(self, held: Edge) -> List<Int> {
  heights = @heights(held)
  thickness = common_divisor(heights)
  heights.map(height => height / thickness)
}

fn Tile.heights(self, held: Edge) -> List<Int> {
  @corners.map(corner => sweep(held.from, held.to, corner))
}

fn common_divisor(numbers: [Int]) -> Int {
  claim result >= 0
  claim every number in numbers { number == 0 or (result > 0 and number % result == 0) }
  claim every divisor: Int {
    if divisor > 0 and every number in numbers { number % divisor == 0 } { result % divisor == 0 }
  }

  last = numbers.last() else return 0
  common_divisor(numbers[..numbers.size - 1]).gcd(last)
}

// This is none if the tile has no such edge, or if the push would stretch it too far.
pub fn Tile.leaned(self, push: Push) -> Tile? {
  claim if result is some(leaned) { exact_area(leaned) == exact_area(self) }
  claim if result is some(leaned) { is_leaned_on(@edge(push.edge), @corners, leaned.corners) }

  // It goes just as far as it's pushed, and is refused only if it has to be.
  spec wanted = @form().leaned(push.edge, push.notches)
  claim if result is some(leaned) { leaned.form() == wanted }
  claim (result is none) == (push.edge >= @corners.size or not wanted.is_within_span())

  if push.edge >= @corners.size { return none }
  held = @edge(push.edge)
  slide = held.stride().times(push.notches)
  layers = @layers(held)
  corners = List.filled_by(@corners.size, i => @corners[i].plus(slide.times(layers[i])))
  spec shear = Shear { held, slide, thickness: common_divisor(@heights(held)) }
  proof shear_keeps_shape(shear, @corners, layers, corners)
  proof shear_is_lean(self, push, shear, layers, corners)
  if fits_span(corners) { Tile { corners } } else { none }
}

// Even one notch on this edge would stretch the tile too far, whichever way it went.
pub fn Tile.is_stiff_on(self, edge: Int) -> Bool {
  [1, -1].all(notches => @leaned(Push { edge, notches }) is none)
}

// The held edge's corners stay still, and every other corner stays as far from that edge as it was.
spec fn is_leaned_on(held: Edge, before: [Point], after: [Point]) -> Bool {
  after.size == before.size and every i, corner in before {
    exact_sweep(held.from, held.to, after[i]) == exact_sweep(held.from, held.to, corner)
      and if corner == held.from or corner == held.to { after[i] == corner }
  }
}

// No lean is skipped. Any tile that shares the held edge, and has the same area and the same
// heights above that edge, is a whole number of notches away.
pub proof fn every_lean_has_a_notch(tile: Tile, edge: Size, other: Tile) {
  require edge < tile.corners.size and exact_area(other) == exact_area(tile)
  require is_leaned_on(tile.edge(edge), tile.corners, other.corners)
  claim any notches: Count { other.form() == tile.form().leaned(edge, notches.value) }

  spec (before, after) = (tile.form().starting_at(edge), other.form().starting_at(edge))
  form_from_edge(tile, edge)
  form_from_edge(other, edge)
  prove other.edge(edge) == tile.edge(edge)
  spec notches = Count { value: form.notches_between(before, after) }
  form.shear_has_notches(before, after)
  prove other.form() == tile.form().leaned(edge, notches.value)
}

// A quarter turn is the only kind that keeps the corners on the grid.
pub type Turn = left | right

pub fn Turn.reversed(self) -> Turn {
  if self == :left { :right } else { :left }
}

// How many right turns it comes to.
pub spec fn Turn.quarters(self) -> Int {
  if self == :right { 1 } else { 3 }
}

pub fn Tile.turned(self, turn: Turn) -> Tile {
  claim exact_area(result) == exact_area(self)
  claim result.corners.size == @corners.size
  claim every i, corner in @corners { orbits(@pivot(), turn, corner, result.corners[i]) }
  claim result.form() == @form().turned(turn.quarters())

  pivot = @pivot()
  corners = @corners.map(corner => orbit(corner, pivot, turn))
  proof turn_keeps_shape(pivot, turn, @corners, corners)
  Tile { corners }
}

// A quarter turn about the pivot takes p to q.
spec fn orbits(pivot: Point, turn: Turn, p: Point, q: Point) -> Bool {
  match turn {
    :right => q.x - pivot.x == pivot.y - p.y and q.y - pivot.y == p.x - pivot.x
    :left => q.x - pivot.x == p.y - pivot.y and q.y - pivot.y == pivot.x - p.x
  }
}

fn orbit(corner: Point, pivot: Point, turn: Turn) -> Point {
  Point { x, y } = corner.minus(pivot)
  pivot.plus(if turn == :right { Point { x: -y, y: x } } else { Point { x: y, y: -x } })
}

// The grid point that's nearest the middle. A tie goes toward the first corner, so that a turned
// tile has the same pivot, and four turns leave it where it was.
fn Tile.pivot(self) -> Point {
  // It's within half a square of the corners' average, both across and down.
  spec count = @corners.size
  claim -count <= 2 * (result.x * count - @corners.sum(corner => corner.x)) <= count
  claim -count <= 2 * (result.y * count - @corners.sum(corner => corner.y)) <= count

  c = @corners
  var total = c[1].minus(c[0]).plus(c[2].minus(c[0]))
  if c.size == 4 { total = total.plus(c[3].minus(c[0])) }
  c[0].plus(Point { x: rounded_share(total.x, c.size), y: rounded_share(total.y, c.size) })
}

fn rounded_share(total: Int, corner_count: Int) -> Int {
  share = if corner_count == 3 { (total.abs() + 1) / 3 } else { (total.abs() + 1) / 4 }
  if total < 0 { -share } else { share }
}

pub fn Tile.slid(self, offset: Point) -> Tile {
  claim exact_area(result) == exact_area(self)
  claim is_slid(self, offset, result)

  Tile { corners: @corners.map(corner => corner.plus(offset)) }
}

pub spec fn is_slid(before: Tile, offset: Point, after: Tile) -> Bool {
  after.corners.size == before.corners.size and every i, corner in before.corners {
    after.corners[i].x == corner.x + offset.x and after.corners[i].y == corner.y + offset.y
  }
}

pub type Move = lean(Push) | turn(Turn) | slide(Point)

pub fn Move.reversed(self) -> Move {
  match self {
    :lean(push) => :lean(push.reversed())
    :turn(turn) => :turn(turn.reversed())
    :slide(offset) => :slide(offset.times(-1))
  }
}

pub fn Tile.after(self, move: Move) -> Tile? {
  claim if result is some(moved) { exact_area(moved) == exact_area(self) }
  claim if result is some(moved) { is_reshaped(self, move, moved) }

  match move {
    :lean(push) => @leaned(push)
    :turn(turn) => @turned(turn)
    :slide(offset) => @slid(offset)
  }
}

pub spec fn is_reshaped(before: Tile, move: Move, after: Tile) -> Bool {
  after.corners.size == before.corners.size and match move {
    :lean(push) => push.edge < before.corners.size
      and after.form() == before.form().leaned(push.edge, push.notches)
    :turn(turn) => after.form() == before.form().turned(turn.quarters())
    :slide(_) => after.form() == before.form()
  }
}

// A move that's known to take one tile to another.
pub type Step { pub readonly from: Tile, pub readonly move: Move, pub readonly to: Tile }
  claim if @from.after(@move) returns reached { reached == @to }

// Makes a move, and gives the step that leads back from there.
pub fn Tile.step_back_from(self, move: Move) -> Step? {
  claim if result is some(step) { step.to == self and step.from == @after(move) }

  moved = try @after(move)
  if move is :lean(push) {
    proof lean_is_undone(self, push, moved)
  }

  if move is :turn(turn) {
    proof turn_is_undone(self, turn, moved)
  }

  Step { from: moved, move: move.reversed(), to: self }
}
