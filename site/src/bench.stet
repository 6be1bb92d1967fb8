// The potter's bench. The figure is always in the same place, and the tiles wait on shelves, which
// are beside it on a wide screen and below it on a tall one.
import ./grid { Bounds, Point }
import ./tile { Move, Tile }

pub type Bench = wide | tall

pub fn Bench.bounds(self) -> Bounds {
  match self {
    :wide => between(-10, -2, 24, 14)
    :tall => between(-2, -1, 16, 27)
  }
}

fn Bench.shelves(self) -> List<Bounds> {
  match self {
    :wide => [between(-9, -2, -1, 14), between(15, -2, 23, 14)]
    :tall => [between(-2, 13, 16, 27)]
  }
}

fn between(left: Int, top: Int, right: Int, bottom: Int) -> Bounds {
  Bounds { low: Point { x: left, y: top }, high: Point { x: right, y: bottom } }
}

pub fn Bench.holds(self, tile: Tile) -> Bool { tile.corners.all(corner => @bounds().has(corner)) }

// The shortest slide that brings a tile wholly onto the bench.
pub fn Bench.way_back_on(self, tile: Tile) -> Point {
  claim @holds(tile.slid(result))
  claim (result == Point {}) == @holds(tile)
  claim every other: Point {
    if @would_hold(tile, other) {
      is_no_further(result.x, other.x) and is_no_further(result.y, other.y)
    }
  }

  @way_onto(tile.bounds())
}

pub spec fn Bench.would_hold(self, tile: Tile, slide: Point) -> Bool {
  Bounds { low, high } = @bounds()
  every corner in tile.corners {
    low.x <= corner.x + slide.x <= high.x and low.y <= corner.y + slide.y <= high.y
  }
}

// Whether the tile would be on the bench if it were slid until its first corner lay at `first`.
pub spec fn Bench.has_room_at(self, tile: Tile, first: Point) -> Bool {
  Bounds { low, high } = @bounds()
  every corner in tile.corners {
    low.x <= corner.x - tile.corners[0].x + first.x <= high.x
      and low.y <= corner.y - tile.corners[0].y + first.y <= high.y
  }
}

spec fn is_no_further(a: Int, b: Int) -> Bool { max(a, -a) <= max(b, -b) }

// The shortest slide after which a tile is on the bench both before a move and after it. It's none
// if the move takes more room than the whole bench has.
pub fn Bench.way_to_room(self, tile: Tile, move: Move) -> Point? {
  moved = try tile.after(move)
  way = @way_onto(Bounds.around(tile.corners + moved.corners))
  if @holds(tile.slid(way)) and @holds(moved.slid(way)) { way } else { none }
}

fn Bench.way_onto(self, box: Bounds) -> Point {
  room = @bounds()
  Point {
    x: max(room.low.x - box.low.x, 0) + min(room.high.x - box.high.x, 0),
    y: max(room.low.y - box.low.y, 0) + min(room.high.y - box.high.y, 0),
  }
}

// The slide that takes each tile to a place of its own on the shelves. They're spread out if
// there's room, and otherwise packed more and more tightly.
pub fn Bench.shelve(self, tiles: [Tile]) -> List<Point> {
  boxes = tiles.map(tile => tile.bounds())
  var best = @arrange(boxes, :spread)
  for packing in [Packing.close, :tight] {
    if total_crowding(best) == (0, 0) { break }
    places = @arrange(boxes, packing)
    if total_crowding(places) < total_crowding(best) { best = places }
  }

  List.filled_by(tiles.size, index => best[index].low.minus(boxes[index].low))
}

type Packing = spread | close | tight

// The tallest choose first, since they have the fewest places to go.
fn Bench.arrange(self, boxes: [Bounds], packing: Packing) -> List<Bounds> {
  var places = boxes.list(), taken = List<Bounds>()
  for index in boxes.sorted_indexes((a, b) => (a.height(), a.width()) > (b.height(), b.width())) {
    wish = @even_spot(index, boxes.size)
    choices = @shelves().flat_map(shelf => places_on(shelf, boxes[index]))
    best = choices.min_by(place => {
      (piled, touching) = crowding(place, taken)
      reading_order = 100 * place.low.y + place.low.x
      match packing {
        :spread => (piled, touching, distance(place, wish))
        :close => (piled, touching, reading_order)
        :tight => (piled, 0, reading_order)
      }
    })

    places[index] = best else panic("a tile is too large for any shelf")
    taken.push(places[index])
  }

  places
}

// Where a tile's middle would be if the tiles were all one size, and evenly spread.
fn Bench.even_spot(self, index: Int, count: Int) -> Point {
  match self {
    :wide => {
      (side, row) = (index % 2, index / 2)
      rows = (count + 1 - side) / 2
      zigzag = if rows > 3 { row % 2 * 4 - 2 } else { 0 }
      Point { x: if side == 0 { -5 + zigzag } else { 19 - zigzag }, y: -1 + (14 * row + 7) / rows }
    }
    :tall => {
      columns = (count + 1) / 2
      Point { x: -1 + (16 * (index / 2) + 8) / columns, y: 16 + index % 2 * 7 }
    }
  }
}

fn places_on(shelf: Bounds, box: Bounds) -> List<Bounds> {
  var places = List<Bounds>()
  for y in shelf.low.y..=shelf.high.y - box.height() {
    for x in shelf.low.x..=shelf.high.x - box.width() {
      places.push(between(x, y, x + box.width(), y + box.height()))
    }
  }

  places
}

// How much of the others a place covers, and how many of them it touches.
fn crowding(place: Bounds, others: [Bounds]) -> (Int, Int) {
  (others.sum(other => shared_area(place, other)), others.count(other => touch(place, other)))
}

fn total_crowding(places: [Bounds]) -> (Int, Int) {
  each_place = List.filled_by(places.size, i => crowding(places[i], places[..i]))
  (each_place.sum(it => it.0), each_place.sum(it => it.1))
}

fn shared_area(a: Bounds, b: Bounds) -> Int {
  width = min(a.high.x, b.high.x) - max(a.low.x, b.low.x)
  height = min(a.high.y, b.high.y) - max(a.low.y, b.low.y)
  max(width, 0) * max(height, 0)
}

fn touch(a: Bounds, b: Bounds) -> Bool {
  a.low.x <= b.high.x and b.low.x <= a.high.x and a.low.y <= b.high.y and b.low.y <= a.high.y
}

fn distance(place: Bounds, spot: Point) -> Int {
  gap = place.low.plus(place.high).minus(spot.times(2))
  gap.dot(gap)
}
