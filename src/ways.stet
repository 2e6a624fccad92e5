// The connections that people can walk along.

// Lengths are in centimetres. The ranges are wider than any map of the Earth needs.
pub type Coordinate = Int where -10_000_000_000 <= it <= 10_000_000_000
pub type Elevation = Int where -1_000_000 <= it <= 1_000_000
pub type Length = Int where 1 <= it <= 30_000_000_000
pub type Rise = Int where -2_000_000 <= it <= 2_000_000

// x grows to the east, and y to the north.
pub data Point { x: Coordinate, y: Coordinate }
pub data Corner { id: Text, at: Point, elevation: Elevation }

pub type Kind = street | stairs | footbridge

// A drawn connection between two corners, which can be walked in both directions. `length` is
// measured on the flat, and `rise` is how much higher `to` is than `from`.
pub data Way { from: Size, to: Size, kind: Kind, length: Length, rise: Rise }

// A way whose ends are one above the other is a centimetre long, so that every way takes some time.
pub fn Way.straight(corners: [Corner], from: Size, to: Size, kind: Kind) -> Way {
  (start, end) = (corners[from].at, corners[to].at)
  distance = F64(end.x - start.x).hypot(F64(end.y - start.y)).round().to_int()
    else panic("coordinates are bounded")
  rise = corners[to].elevation - corners[from].elevation
  Way { from, to, kind, length: max(distance, 1), rise }
}
