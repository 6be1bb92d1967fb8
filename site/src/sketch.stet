// What's on the cutting board: the finished tiles, the corners of the next, and a name.
import json { Json }
import unicode
import ./cut { Cut, Refusal }
import ./figures { Clay }
import ./grid { Point }

pub data Sketch is Json {
  cut: Cut = Cut(),
  corners: List<Point> = [],
  clay: Clay = :red,
  name: Text = "",
}

pub fn Sketch.is_blank(self) -> Bool {
  @cut.parts.is_empty() and @corners.is_empty() and unicode.trim(@name).is_empty()
}

// Adds a corner, or finishes the tile if this is its first. A tile that's refused is rubbed out.
pub fn Sketch.tap(edit self, point: Point) -> Refusal? {
  claim if result is not none { identical(@cut, old @cut) }
  claim every part in old @cut.parts { @cut.parts.has(part) }

  if @corners.first() != point {
    if @corners.has(point) { return none }
    if @corners.size >= 4 { return :corner_count }
    @corners.push(point)
    return none
  }

  // A second tap on a lone corner just takes it back.
  corners = replace(edit @corners, [])
  if corners.size > 1 {
    @cut.add(@clay, corners) catch refusal { return refusal }
  }

  none
}
