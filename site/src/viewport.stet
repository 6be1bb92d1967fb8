// A drawing of some squares and a margin round them, which is centered in an element of the page.
// `pointer` and `size` are in that element's pixels.
import ./drawing { Vec }
import ./grid { Bounds }

pub data Viewport { bounds: Bounds, margin: F64 }

// Its width and height, in squares.
fn Viewport.extent(self) -> Vec { drawing.at(@bounds.high.minus(@bounds.low)) + 2.0 * @margin }

pub fn Viewport.view_box(self) -> Text {
  "{drawing.pair(drawing.at(@bounds.low) - @margin)} {drawing.pair(@extent())}"
}

pub fn Viewport.has(self, spot: Vec) -> Bool {
  (low, high) = (drawing.at(@bounds.low) - @margin, drawing.at(@bounds.high) + @margin)
  low.x <= spot.x <= high.x and low.y <= spot.y <= high.y
}

// The drawing keeps its proportions, so it's scaled by whichever way it fits more tightly.
pub fn Viewport.squares_per_pixel(self, size: Vec) -> F64 {
  extent = @extent()
  max(extent.x / size.x, extent.y / size.y)
}

pub fn Viewport.spot_under(self, pointer: Vec, size: Vec) -> Vec {
  middle = drawing.at(@bounds.low).mix(drawing.at(@bounds.high), 0.5)
  middle + (pointer - size / 2.0) * @squares_per_pixel(size)
}
