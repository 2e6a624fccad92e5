// What each count means. This calls none of the code that counts, so a slip there can't change it.
part of reach

spec fn residents_where(homes: [Home], is_counted: fn(Home) -> Bool) -> Int {
  homes.sum(home => if is_counted(home) { home.residents } else { 0 })
}

spec fn is_in_reach(walk: Walk?, limit: Minutes) -> Bool {
  walk is some(found) and found.ms <= limit * 60_000
}

// Each walk that's counted is within the limit. This doesn't ask which of them is slower.
pub spec fn is_served(corner: Size, trips: Trips, limit: Minutes) -> Bool {
  is_in_reach(trips.spec_walk_to_bus(corner), limit)
    and (trips.counting() is :to_the_bus or is_in_reach(trips.spec_walk_home(corner), limit))
}

pub spec fn is_too_far_home(corner: Size, trips: Trips, limit: Minutes) -> Bool {
  trips.counting() is :both_ways
    and is_in_reach(trips.spec_walk_to_bus(corner), limit)
    and not is_in_reach(trips.spec_walk_home(corner), limit)
}

pub spec fn residents_within(homes: [Home], trips: Trips, limit: Minutes) -> Int {
  residents_where(homes, home => is_served(home.corner, trips, limit))
}

spec fn residents_at(stop: Int, homes: [Home], trips: Trips, limit: Minutes) -> Int {
  residents_where(homes, home => {
    is_served(home.corner, trips, limit)
      and trips.spec_walk_to_bus(home.corner) is some(walk)
      and walk.stop == stop
  })
}

spec fn residents_off_at(stop: Int, homes: [Home], trips: Trips, limit: Minutes) -> Int {
  residents_where(homes, home => {
    is_served(home.corner, trips, limit)
      and trips.spec_walk_home(home.corner) is some(walk)
      and walk.stop == stop
  })
}

spec fn residents_too_far(homes: [Home], trips: Trips, limit: Minutes) -> Int {
  residents_where(homes, home => {
    trips.spec_walk_to_bus(home.corner) is some(walk) and walk.ms > limit * 60_000
  })
}

spec fn residents_too_far_home(homes: [Home], trips: Trips, limit: Minutes) -> Int {
  residents_where(homes, home => is_too_far_home(home.corner, trips, limit))
}

spec fn residents_cut_off(homes: [Home], trips: Trips) -> Int {
  residents_where(homes, home => trips.spec_walk_to_bus(home.corner) is none)
}

// Each resident is counted once: at the stop where their walk to the bus ends, as too far one way
// or the other, or as cut off. Counting both ways, each who boards also gets off once.
pub spec fn Tally.is_of(self, homes: [Home], trips: Trips, limit: Minutes) -> Bool {
  @at_stop.sum() + @too_far + @too_far_home + @cut_off == homes.sum(home => home.residents)
    and @at_stop.sum() == residents_within(homes, trips, limit)
    and @at_stop.size == trips.to_bus.stops.size
    and (every stop, count in @at_stop { count == residents_at(stop, homes, trips, limit) })
    and (every stop, count in @off_at_stop { count == residents_off_at(stop, homes, trips, limit) })
    and @too_far == residents_too_far(homes, trips, limit)
    and @too_far_home == residents_too_far_home(homes, trips, limit)
    and @cut_off == residents_cut_off(homes, trips)
    and if trips.counting() is :both_ways {
      @off_at_stop.size == @at_stop.size and @off_at_stop.sum() == @at_stop.sum()
    } else {
      @off_at_stop.is_empty()
    }
}

pub spec fn Change.is_between(self, before: Walk?, after: Walk?, limit: Minutes) -> Bool {
  is_in_reach(before, limit) == (self is :stays_in | :loses)
    and is_in_reach(after, limit) == (self is :stays_in | :gains)
}

// Those who are within the limit by the first walks, and not by the second.
spec fn residents_only_within(homes: [Home], first: Trips, second: Trips, limit: Minutes) -> Int {
  residents_where(homes, home => {
    is_served(home.corner, first, limit) and not is_served(home.corner, second, limit)
  })
}

// Those who have a time by the first, and a longer one or none by the second.
pub spec fn residents_quicker(homes: [Home], first: Trips, second: Trips) -> Int {
  residents_where(homes, home => {
    not is_no_longer(second.spec_slower(home.corner), first.spec_slower(home.corner))
  })
}

pub spec fn Comparison.is_of(
  self,
  homes: [Home],
  before: Trips,
  after: Trips,
  limit: Minutes,
) -> Bool {
  @gain == residents_only_within(homes, after, before, limit)
    and @lose == residents_only_within(homes, before, after, limit)
    and @gain - @lose
      == residents_within(homes, after, limit) - residents_within(homes, before, limit)
    and @shorter == residents_quicker(homes, after, before)
    and @longer == residents_quicker(homes, before, after)
}

// These two make the share that's shown for today and for the proposal.
pub proof fn totals_are_right(counts: Tally, homes: [Home], trips: Trips, limit: Minutes) {
  require counts.is_of(homes, trips, limit)
  claim if counts.within() returns within { within == residents_within(homes, trips, limit) }
  claim if counts.everyone() returns everyone { everyone == homes.sum(home => home.residents) }
}

// Two searches with the same links and stops give the same comparison.
pub proof fn compares_alike(
  counts: Comparison,
  homes: [Home],
  before: Trips,
  after: Trips,
  other: Trips,
  limit: Minutes,
) {
  require counts.is_of(homes, before, after, limit)
  require other.has_same_network(after), other.to_bus.stops == after.to_bus.stops
  claim counts.is_of(homes, before, other, limit)

  prove every corner in 0..after.to_bus.from.size {
    other.spec_walk_to_bus(corner)?.ms == after.spec_walk_to_bus(corner)?.ms
      and other.spec_walk_home(corner)?.ms == after.spec_walk_home(corner)?.ms
  } by {
    trips.more_never_lengthens(after, other, corner)
    trips.more_never_lengthens(other, after, corner)
  }
}
