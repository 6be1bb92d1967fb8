// The figures, each cut into the tiles that a puzzle is scrambled from.
import json { Json }
import ./design { Design }
import ./grid { Bounds, Point, points }
import ./tile { Tile }

// Every figure is drawn inside this frame.
pub const frame = Bounds { low: Point {}, high: Point { x: 14, y: 12 } }

pub table Clay | label: Str {
  cream        | "Cream"
  ochre        | "Ochre"
  red          | "Red"
  brown        | "Brown"
  blue         | "Blue"
  green        | "Green"
}

pub Clay is Json

pub data Part { clay: Clay, tile: Tile }

pub type Figure = ram | boat | tulip | fish | swallow | swan | rooster | fox | cat | kept(Design)
pub Figure is Json

// The figures that come with the game, in the gallery's order.
pub const nine: List<Figure> = [:ram, :boat, :tulip, :fish, :swallow, :swan, :rooster, :fox, :cat]

pub fn Figure.title(self) -> Text {
  match self {
    :ram => "Ram’s head"
    :boat => "Sailboat"
    :tulip => "Tulip"
    :fish => "Fish"
    :swallow => "Swallow"
    :swan => "Swan"
    :rooster => "Rooster"
    :fox => "Fox"
    :cat => "Cat"
    :kept(design) => design.name
  }
}

// The color behind the figure once it's finished.
pub table sky(figure: Figure) -> Literal {
  :ram     => "#2f6f73"
  :boat    => "#3a6ea5"
  :tulip   => "#5b4a86"
  :fish    => "#1f6673"
  :swallow => "#8a4b5c"
  :swan    => "#2d5a4c"
  :rooster => "#4a4f8c"
  :fox     => "#3f6b45"
  :cat     => "#34507f"
  :kept(_) => "#5c4468"
}

// No two figures have the same id, though they may have the same title.
pub fn Figure.id(self) -> Text {
  if self is :kept(design) { design.code() } else { json.encode(self).replace(`"`, "") }
}

// What one of the nine is called after "the". A player's own name for a figure might not follow
// that, so a kept figure has none.
pub fn Figure.noun(self) -> Text? {
  if self is :kept(_) { none } else { @title().lower_ascii() }
}

pub fn Figure.tiles(self) -> List<Tile> { @parts().map(part => part.tile) }

// The figure that comes after this one, going round to the first again.
pub fn Figure.next(self, gallery: [Figure]) -> Figure {
  at = gallery.find(self) else panic("the figure isn't in the gallery")
  gallery[(at + 1) % gallery.size]
}

pub fn Figure.parts(self) -> List<Part> {
  match self {
    :ram => with_mirror_image([
      part_at(:cream, [(2, 0), (5, 0), (7, 2), (4, 2)]),
      part_at(:ochre, [(2, 0), (4, 2), (2, 4), (0, 2)]),
      part_at(:cream, [(0, 2), (2, 4), (2, 9), (0, 7)]),
      part_at(:ochre, [(2, 7), (4, 5), (2, 9)]),
      part_at(:red, [(4, 2), (7, 2), (7, 11), (6, 11)]),
    ])
    :boat => [
      part_at(:blue, [(7, 0), (10, 0), (7, 2)]),
      part_at(:cream, [(7, 2), (7, 9), (3, 7)]),
      part_at(:ochre, [(7, 3), (12, 9), (7, 8)]),
      part_at(:red, [(1, 9), (7, 9), (9, 12), (3, 12)]),
      part_at(:brown, [(7, 9), (13, 9), (9, 12)]),
    ]
    :tulip => [
      part_at(:red, [(4, 1), (7, 4), (7, 8), (4, 5)]),
      part_at(:red, [(10, 1), (10, 5), (7, 8), (7, 4)]),
      part_at(:ochre, [(7, 0), (9, 2), (7, 4), (5, 2)]),
      part_at(:green, [(7, 12), (1, 7), (7, 9)]),
      part_at(:green, [(7, 12), (7, 8), (13, 6)]),
    ]
    :fish => [
      part_at(:blue, [(0, 6), (4, 3), (9, 3), (5, 6)]),
      part_at(:cream, [(0, 6), (5, 6), (9, 9), (4, 9)]),
      part_at(:ochre, [(5, 6), (9, 3), (11, 6)]),
      part_at(:ochre, [(5, 6), (11, 6), (9, 9)]),
      part_at(:red, [(11, 6), (14, 2), (13, 6)]),
      part_at(:red, [(11, 6), (13, 6), (14, 10)]),
      part_at(:red, [(5, 3), (10, 0), (8, 3)]),
      part_at(:red, [(5, 9), (7, 9), (9, 11)]),
    ]
    :swallow => [
      part_at(:blue, [(0, 0), (7, 3), (3, 3)]),
      part_at(:blue, [(3, 3), (7, 3), (10, 6), (6, 6)]),
      part_at(:ochre, [(7, 3), (10, 0), (10, 6)]),
      part_at(:cream, [(6, 6), (12, 6), (9, 9), (3, 9)]),
      part_at(:red, [(12, 4), (14, 4), (12, 6), (10, 6)]),
      part_at(:blue, [(5, 7), (3, 9), (0, 8)]),
      part_at(:blue, [(3, 9), (6, 9), (0, 12)]),
    ]
    :swan => [
      part_at(:red, [(0, 3), (3, 1), (2, 3)]),
      part_at(:cream, [(3, 1), (5, 1), (6, 3), (2, 3)]),
      part_at(:cream, [(4, 3), (6, 3), (3, 8), (1, 8)]),
      part_at(:cream, [(1, 8), (7, 8), (9, 11), (3, 11)]),
      part_at(:blue, [(4, 8), (11, 3), (9, 8)]),
      part_at(:ochre, [(7, 8), (12, 8), (9, 11)]),
      part_at(:ochre, [(9, 8), (14, 4), (12, 8)]),
    ]
    :rooster => [
      part_at(:red, [(2, 2), (5, 0), (4, 2)]),
      part_at(:ochre, [(0, 4), (2, 2), (2, 4)]),
      part_at(:cream, [(2, 2), (4, 2), (6, 6), (2, 6)]),
      part_at(:red, [(2, 6), (8, 6), (11, 9), (5, 9)]),
      part_at(:green, [(6, 6), (11, 0), (8, 6)]),
      part_at(:blue, [(8, 6), (14, 2), (10, 8)]),
      part_at(:ochre, [(6, 9), (9, 9), (6, 12)]),
    ]
    :fox => with_mirror_image([
      part_at(:brown, [(2, 0), (6, 4), (3, 4)]),
      part_at(:red, [(3, 4), (7, 4), (4, 7), (0, 7)]),
      part_at(:cream, [(0, 7), (4, 7), (7, 12)]),
      part_at(:ochre, [(7, 4), (7, 12), (4, 7)]),
    ])
    :cat => [
      part_at(:brown, [(1, 0), (4, 2), (2, 2)]),
      part_at(:brown, [(7, 0), (6, 2), (4, 2)]),
      part_at(:ochre, [(2, 2), (6, 2), (7, 4), (1, 4)]),
      part_at(:cream, [(1, 4), (7, 4), (4, 6)]),
      part_at(:ochre, [(4, 6), (7, 4), (7, 10), (4, 12)]),
      part_at(:red, [(7, 4), (10, 8), (10, 12), (7, 8)]),
      part_at(:brown, [(7, 8), (10, 12), (7, 12)]),
      part_at(:brown, [(10, 12), (10, 10), (14, 4)]),
    ]
    :kept(design) => design.parts
  }
}

// The eyes and other lines that are painted on a figure, as an SVG path.
pub table markings(figure: Figure) -> Str {
  :ram     => "M5.1 4.6q.6 0 1 .6M8.9 4.6q-.6 0 -1 .6M6.3 9.3l.7 .7l.7 -.7M7 10v.6"
  :boat    => "M4.6 10.4h.01M6 10.4h.01M7.4 10.4h.01M7 .1V9"
  :tulip   => "M7 8V11.8M6.2 1.8h.01M7 1.3h.01M7.8 1.8h.01"
  :fish    => "M2.9 5.0a.11 .11 0 1 0 .01 0M.9 6.3q.8 .5 1.6 .2"
  :swallow => "M12.1 4.7a.11 .11 0 1 0 .01 0"
  :swan    => "M3.7 1.8a.11 .11 0 1 0 .01 0"
  :rooster => "M3 3.0a.11 .11 0 1 0 .01 0"
  :fox     => "M4.9 6.9q.8 0 1.2 .8M9.1 6.9q-.8 0 -1.2 .8M6.7 11.1h.6l-.3 .4zM7 11.1v.3"
  :cat     => "M2.5 3.1q.4 .4 .8 0M4.7 3.1q.4 .4 .8 0M3.8 4.1h.4l-.2 .2zM4 4.3q0 .6 -.6 .5M4 4.3q0 .6 .6 .5"
  :kept(_) => ""
}

fn part_at(clay: Clay, corners: [(Int, Int)]) -> Part { part_of(clay, points(corners)) }

fn part_of(clay: Clay, take corners: List<Point>) -> Part {
  Part { clay, tile: Tile.of(corners) else panic("a part of a figure isn't a tile") }
}

fn with_mirror_image(parts: [Part]) -> List<Part> { parts + parts.map(mirrored) }

// A mirror makes the corners go the other way round, so they're reversed too.
fn mirrored(part: Part) -> Part {
  corners = part.tile.corners.map(corner => Point { x: frame.high.x - corner.x, y: corner.y })
  part_of(part.clay, corners.reversed())
}
