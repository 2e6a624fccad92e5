// What each count means. This calls none of the code that counts, so a slip there can't change it.
part of reach

spec fn residents_where(homes: [Home], is_counted: fn(Home) -> Bool) -> Int {
  homes.sum(home => if is_counted(home) { home.residents } else { 0 })
}

spec fn walk_of(home: Home, walks: Walks) -> Walk? {
  if home.corner < walks.from.size { walks.from[home.corner] } else { none }
}

spec fn is_in_reach(walk: Walk?, limit: Minutes) -> Bool {
  walk is some(found) and found.ms <= limit * 60_000
}

pub spec fn residents_within(homes: [Home], walks: Walks, limit: Minutes) -> Int {
  residents_where(homes, home => is_in_reach(walk_of(home, walks), limit))
}

spec fn residents_at(stop: Int, homes: [Home], walks: Walks, limit: Minutes) -> Int {
  residents_where(homes, home => {
    walk_of(home, walks) is some(walk) and is_in_reach(walk, limit) and walk.stop == stop
  })
}

spec fn residents_too_far(homes: [Home], walks: Walks, limit: Minutes) -> Int {
  residents_where(homes, home => walk_of(home, walks) is some(walk) and walk.ms > limit * 60_000)
}

spec fn residents_cut_off(homes: [Home], walks: Walks) -> Int {
  residents_where(homes, home => walk_of(home, walks) is none)
}

// Each resident is counted once: at the stop where their walk ends, as too far, or as cut off.
pub spec fn Tally.is_of(self, homes: [Home], walks: Walks, limit: Minutes) -> Bool {
  @at_stop.sum() + @too_far + @cut_off == homes.sum(home => home.residents)
    and @at_stop.sum() == residents_within(homes, walks, limit)
    and @at_stop.size == walks.stops.size
    and (every stop, count in @at_stop { count == residents_at(stop, homes, walks, limit) })
    and @too_far == residents_too_far(homes, walks, limit)
    and @cut_off == residents_cut_off(homes, walks)
}

pub spec fn Change.is_between(self, before: Walk?, after: Walk?, limit: Minutes) -> Bool {
  is_in_reach(before, limit) == (self is :stays_in | :loses)
    and is_in_reach(after, limit) == (self is :stays_in | :gains)
}

// Those who are within the limit by the first walks, and not by the second.
spec fn residents_only_within(homes: [Home], first: Walks, second: Walks, limit: Minutes) -> Int {
  residents_where(homes, home => {
    is_in_reach(walk_of(home, first), limit) and not is_in_reach(walk_of(home, second), limit)
  })
}

// Those who have a walk by the first, and a longer one or none by the second.
pub spec fn residents_quicker(homes: [Home], first: Walks, second: Walks) -> Int {
  residents_where(homes, home => not is_no_longer(walk_of(home, second), walk_of(home, first)))
}

pub spec fn Comparison.is_of(
  self,
  homes: [Home],
  before: Walks,
  after: Walks,
  limit: Minutes,
) -> Bool {
  @gain == residents_only_within(homes, after, before, limit)
    and @lose == residents_only_within(homes, before, after, limit)
    and @gain - @lose
      == residents_within(homes, after, limit) - residents_within(homes, before, limit)
    and @shorter == residents_quicker(homes, after, before)
    and @longer == residents_quicker(homes, before, after)
}

// These two make the share that's shown for today and for the proposal.
pub proof fn totals_are_right(counts: Tally, homes: [Home], walks: Walks, limit: Minutes) {
  require counts.is_of(homes, walks, limit)
  claim if counts.within() returns within { within == residents_within(homes, walks, limit) }
  claim if counts.everyone() returns everyone { everyone == homes.sum(home => home.residents) }
}

// Two searches with the same links and stops give the same comparison.
pub proof fn compares_alike(
  counts: Comparison,
  homes: [Home],
  before: Walks,
  after: Walks,
  other: Walks,
  limit: Minutes,
) {
  require counts.is_of(homes, before, after, limit)
  require other.has_same_network(after), other.stops == after.stops
  claim counts.is_of(homes, before, other, limit)

  prove every corner in 0..after.from.size { other.from[corner]?.ms == after.from[corner]?.ms } by {
    walks.more_never_lengthens(after, other, corner)
    walks.more_never_lengthens(other, after, corner)
  }
}
