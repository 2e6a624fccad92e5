// Which part of the map is on the screen.
import ./sketch { Dot }
import ./ways { Corner, Point }

// Each level doubles the scale. At the last one, any map shows centimetres.
pub type Zoom = Int where 0 <= it <= 30

// In dots. It keeps the outermost corners, and the cursor around them, off the edge.
const margin = 3.0

pub type Bounds { low: Point, high: Point, pub readonly bottom: Int, pub readonly top: Int }

pub fn Bounds.around(corners: [Corner]) -> Bounds {
  var low = corners[0].at, high = corners[0].at
  var bottom = corners[0].elevation, top = corners[0].elevation
  for corner in corners {
    (bottom, top) = (min(bottom, corner.elevation), max(top, corner.elevation))
    low = Point { x: min(low.x, corner.at.x), y: min(low.y, corner.at.y) }
    high = Point { x: max(high.x, corner.at.x), y: max(high.y, corner.at.y) }
  }

  Bounds { low, high, bottom, top }
}

// The edges are measured from the focus, so that floats stay exact enough far from the map's
// origin.
pub type Camera { focus: Point, west: F64, north: F64, dots_per_cm: F64 }

// At zoom 0 the whole map fits. Closer in, it centers on `focus` as far as the map's edges allow.
pub fn Camera.new(bounds: Bounds, columns: Size, rows: Size, zoom: Zoom, focus: Point) -> Camera {
  (low, high) = (bounds.low, bounds.high)
  width = max(F64(2 * columns) - 2.0 * margin, 1.0)
  height = max(F64(4 * rows) - 2.0 * margin, 1.0)
  fit = min(width / F64(high.x - low.x + 1), height / F64(high.y - low.y + 1))
  scale = fit * F64(1 << zoom)
  Camera {
    focus,
    west: center(low.x - focus.x, high.x - focus.x, width / scale) - F64(columns) / scale,
    north: center(low.y - focus.y, high.y - focus.y, height / scale) + F64(2 * rows) / scale,
    dots_per_cm: scale,
  }
}

fn center(low: Int, high: Int, visible: F64) -> F64 {
  if visible >= F64(high - low) { return F64(low + high) / 2.0 }
  min(max(0.0, F64(low) + visible / 2.0), F64(high) - visible / 2.0)
}

pub fn Camera.dot(self, point: Point) -> Dot {
  Dot { x: @dots(F64(point.x - @focus.x) - @west), y: @dots(@north - F64(point.y - @focus.y)) }
}

fn Camera.dots(self, centimetres: F64) -> Int {
  (centimetres * @dots_per_cm).floor().to_int_clamped(-1 << 60, 1 << 60)
}

pub fn Camera.centimetres(self, dots: u8) -> Int {
  (F64(dots) / @dots_per_cm).round().to_int() else panic("a dot is no larger than the map")
}
