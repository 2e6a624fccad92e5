// A proposal's stops and crossings, and the walks that they give.
import ./town { Stop, Town }
import ./walks { Walks }
import ./ways { Mode, Way, are_links_of, is_walkable, links_of }

// `stops` has every stop, and not just the new ones.
pub data Plan { stops: List<Stop>, crossings: List<Way> = [], candidates: List<Stop> = [] }

pub fn Plan.today(town: Town) -> Plan { Plan { stops: town.stops, candidates: town.candidates } }

pub fn Plan.stop_at(self, corner: Size) -> Size? {
  claim (result is none) == every stop in @stops { stop.corner != corner }
  claim if result is some(number) { number < @stops.size and @stops[number].corner == corner }

  // Of several, it's the one that's listed first, which also gets the residents.
  claim if result is some(number) {
    every stop in @stops[..number] { stop.corner != corner }
  }

  @stops.find_where(stop => stop.corner == corner)
}

pub fn Plan.with_stop(self, stop: Stop) -> Plan {
  claim result.includes(self), result.stops == @stops + [stop], result.crossings == @crossings

  Plan { ..self, stops: @stops + [stop] }
}

pub fn Plan.replaced_by(self, crossing: Way) -> List<Way> {
  claim every way in @crossings { result.has(way) == have_same_ends(way, crossing) }
  claim every way in result { @crossings.has(way) }

  @crossings.filter(way => way.joins(crossing.from, crossing.to))
}

// The crossing takes the place of any between the same corners, and is listed last.
pub fn Plan.with_crossing(self, crossing: Way) -> Plan {
  claim result.crossings.has(crossing), result.draws(crossing, self)
  claim if every way in @crossings {
    crossing.is_as_good_as(way) or not way.joins(crossing.from, crossing.to)
  } {
    result.includes(self)
  }

  others = @crossings.filter(way => not way.joins(crossing.from, crossing.to))
  Plan { ..self, crossings: others + [crossing] }
}

// The claims' own wording of `Way.joins`, so that a slip in one doesn't change the other.
pub spec fn have_same_ends(one: Way, other: Way) -> Bool {
  min(one.from, one.to) == min(other.from, other.to)
    and max(one.from, one.to) == max(other.from, other.to)
}

// The crossing is the newest, and the only one between its corners. All else is as it was.
pub spec fn Plan.draws(self, crossing: Way, before: Plan) -> Bool {
  @crossings == before.crossings.filter(way => not have_same_ends(way, crossing)) + [crossing]
    and @crossings.count(way => have_same_ends(way, crossing)) == 1
    and @stops == before.stops
    and @candidates == before.candidates
}

// Each stop is on the route, or where a bus stops today, which may be another line's.
pub spec fn Plan.has_bus_at_every_stop(self, town: Town) -> Bool {
  every stop in @stops {
    town.route.has(stop.corner) or any today in town.stops { today.corner == stop.corner }
  }
}

// The walks lead to this plan's stops, along the town's ways and this plan's crossings.
pub spec fn Plan.gives(self, found: Walks, town: Town, mode: Mode) -> Bool {
  found.from.size == town.corners.size
    and found.stops == @stops.map(stop => stop.corner)
    and are_links_of(found.network.links, town.ways + @crossings, mode)
}

pub fn Plan.walks(self, town: Town, mode: Mode) -> Walks {
  claim @gives(result, town, mode)

  links = links_of(town.ways + @crossings, mode)
  Walks.new(town.corners.size, links, @stops.map(stop => stop.corner))
}

// `walks` panics on a corner that the town lacks, which the sheets refuse. So the lemmas from here
// on are about the calls that return.

pub proof fn walks_follow_what_is_drawn(town: Town, plan: Plan, mode: Mode, corner: Size) {
  require corner < town.corners.size
  claim if plan.walks(town, mode) returns found and found.path(corner) returns path {
    every step in path { is_walkable(step, town.ways + plan.crossings, mode) }
  }
}

pub proof fn step_free_walks_have_no_stairs(town: Town, plan: Plan, corner: Size) {
  require corner < town.corners.size
  claim if plan.walks(town, :step_free) returns found and found.path(corner) returns path {
    every step in path { step.kind is not :stairs }
  }
}

// The plan keeps all of the other's stops, and each of its crossings or a better one.
pub spec fn Plan.includes(self, other: Plan) -> Bool {
  (every stop in other.stops { @stops.has(stop) }) and every crossing in other.crossings {
    any way in @crossings { way.is_as_good_as(crossing) }
  }
}
