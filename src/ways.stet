// The connections that people can walk along, and how long each takes in each direction.

// Lengths are in centimetres. The ranges are wider than any map of the Earth needs.
pub type Coordinate = Int where -10_000_000_000 <= it <= 10_000_000_000
pub type Elevation = Int where -1_000_000 <= it <= 1_000_000
pub type Length = Int where 1 <= it <= 30_000_000_000
pub type Rise = Int where -2_000_000 <= it <= 2_000_000

// x grows to the east, and y to the north.
pub data Point { x: Coordinate, y: Coordinate }
pub data Corner { id: Text, at: Point, elevation: Elevation }

pub fn Point.distance_to(self, other: Point) -> Int {
  F64(other.x - @x).hypot(F64(other.y - @y)).round().to_int() else panic("coordinates are bounded")
}

// People walk at 4.5 km/h on the flat, and at half of that on stairs.
pub table Kind | ms_per_cm: Int {
  street       | 8
  stairs       | 16
  footbridge   | 8
}

// Naismith's rule for a climb, and Langmuir's for the part of a descent that's steeper than 1
// in 10.
const ms_per_cm_climbed = 60
const ms_per_cm_dropped = 20

// The two views of the map.
pub table Mode | title: Str {
  with_stairs  | "With stairs"
  step_free    | "Step-free"
}

fn Mode.allows(self, kind: Kind) -> Bool { self is :with_stairs or kind is not :stairs }

// A drawn connection between two corners, which can be walked in both directions. `length` is
// measured on the flat, and `rise` is how much higher `to` is than `from`.
pub data Way { from: Size, to: Size, kind: Kind, length: Length, rise: Rise }

// A way whose ends are one above the other is a centimetre long, so that every way takes some time.
pub fn Way.new(corners: [Corner], from: Size, to: Size, kind: Kind, length: Int) -> Way {
  rise = corners[to].elevation - corners[from].elevation
  Way { from, to, kind, length: max(length, 1), rise }
}

pub fn Way.straight(corners: [Corner], from: Size, to: Size, kind: Kind) -> Way {
  Way.new(corners, from, to, kind, corners[from].at.distance_to(corners[to].at))
}

pub fn Way.ends_at(self, corner: Size) -> Bool { @from == corner or @to == corner }

pub fn Way.joins(self, one: Size, other: Size) -> Bool {
  (@from == one and @to == other) or (@from == other and @to == one)
}

pub type Ms = Int where it >= 1

// One direction of a way.
pub data Link { from: Size, to: Size, kind: Kind, ms: Ms }

pub fn Link.is_as_quick_as(self, other: Link) -> Bool {
  @from == other.from and @to == other.to and @ms <= other.ms
}

fn walking_ms(kind: Kind, length: Length, rise: Rise) -> Ms {
  // No slope makes a walk quicker than it is on the flat.
  claim result >= 8 * length

  climb = max(rise, 0)
  steep_drop = max(-rise - length / 10, 0)
  length * kind.ms_per_cm + climb * ms_per_cm_climbed + steep_drop * ms_per_cm_dropped
}

pub fn Way.forth(self) -> Link {
  claim (result.from, result.to, result.kind) == (@from, @to, @kind)

  Link { from: @from, to: @to, kind: @kind, ms: walking_ms(@kind, @length, @rise) }
}

pub fn Way.back(self) -> Link {
  claim (result.to, result.from, result.kind) == (@from, @to, @kind)

  Link { from: @to, to: @from, kind: @kind, ms: walking_ms(@kind, @length, -@rise) }
}

// Whoever can walk the other way can walk this one instead, and takes no longer.
pub fn Way.is_as_good_as(self, other: Way) -> Bool {
  (@kind is not :stairs or other.kind is :stairs) and [other.forth(), other.back()].all(link => {
    @forth().is_as_quick_as(link) or @back().is_as_quick_as(link)
  })
}

// The claims below take their times from `forth` and `back`, so they'd allow a slope's sign to
// slip.
pub proof fn uphill_is_slower(way: Way) {
  claim (way.forth().ms > way.back().ms) == (way.rise > 0)
  claim (way.back().ms > way.forth().ms) == (way.rise < 0)
}

// The link is a direction of one of these ways, and isn't stairs in the step-free view.
pub spec fn is_walkable(link: Link, ways: [Way], mode: Mode) -> Bool {
  any way in ways {
    (link == way.forth() or link == way.back()) and not (mode is :step_free and way.kind is :stairs)
  }
}

// Each of the earlier links has one here that goes the same way, and takes no longer.
pub spec fn keeps_up_with(links: [Link], earlier: [Link]) -> Bool {
  every was in earlier {
    any now in links { now.is_as_quick_as(was) }
  }
}

// The links are exactly those that can be walked in this view.
pub spec fn are_links_of(links: [Link], ways: [Way], mode: Mode) -> Bool {
  (every link in links { is_walkable(link, ways, mode) }) and every way in ways {
    (mode is :step_free and way.kind is :stairs)
      or (links.has(way.forth()) and links.has(way.back()))
  }
}

pub fn links_of(ways: [Way], mode: Mode) -> List<Link> {
  claim are_links_of(result, ways, mode)

  allowed = ways.filter(way => mode.allows(way.kind))
  allowed.map(way => way.forth()) + allowed.map(way => way.back())
}
