// Counts the residents who are within a walk of the bus, and who gains or loses by a change.
import ./town { Home }
import ./walks { Walk, Walks }

pub type Minutes = Int where it >= 1

// A walk that takes exactly the limit is within it.
pub fn is_within(walk: Walk?, limit: Minutes) -> Bool {
  claim result == (walk is some(found) and found.ms <= limit * 60_000)

  walk is some(found) and found.ms.ceil_div(60_000) <= limit
}

// `at_stop` has those within the limit of each stop. `cut_off` have no path to any stop.
pub data Tally { at_stop: List<Int>, too_far: Int = 0, cut_off: Int = 0 }

pub fn Tally.within(self) -> Int { @at_stop.sum() }

pub fn Tally.everyone(self) -> Int { @within() + @too_far + @cut_off }

spec fn residents_where(homes: [Home], is_counted: fn(Home) -> Bool) -> Int {
  homes.sum(home => if is_counted(home) { home.residents } else { 0 })
}

spec fn walk_of(home: Home, walks: Walks) -> Walk? {
  if home.corner < walks.from.size { walks.from[home.corner] } else { none }
}

pub spec fn residents_within(homes: [Home], walks: Walks, limit: Minutes) -> Int {
  residents_where(homes, home => is_within(walk_of(home, walks), limit))
}

spec fn residents_at(stop: Int, homes: [Home], walks: Walks, limit: Minutes) -> Int {
  residents_where(homes, home => {
    is_within(walk_of(home, walks), limit)
      and walk_of(home, walks) is some(walk)
      and walk.stop == stop
  })
}

pub fn tally(homes: [Home], walks: Walks, limit: Minutes) -> Tally {
  // Each resident is counted once,
  claim result.at_stop.sum() + result.too_far + result.cut_off == homes.sum(home => home.residents)
  claim result.at_stop.sum() == residents_within(homes, walks, limit)

  // at the stop where their walk ends.
  claim result.at_stop.size == walks.stops.size
  claim every stop, count in result.at_stop { count == residents_at(stop, homes, walks, limit) }

  var counts = Tally { at_stop: List.filled(walks.stops.size, 0) }
  for at, home in homes {
    invariant counts.at_stop.sum() + counts.too_far + counts.cut_off
      == homes[..at].sum(each => each.residents)
    invariant counts.at_stop.sum() == residents_within(homes[..at], walks, limit)
    invariant every stop, count in counts.at_stop {
      count == residents_at(stop, homes[..at], walks, limit)
    }

    match walks.from[home.corner] {
      some(walk) if is_within(walk, limit) => counts.at_stop[walk.stop] += home.residents
      some(_) => counts.too_far += home.residents
      none => counts.cut_off += home.residents
    }
  }

  counts
}

pub table Change | title: Str {
  gains          | "gains the bus"
  loses          | "loses the bus"
  stays_in       | "within reach"
  stays_out      | "out of reach"
}

pub fn change(before: Walk?, after: Walk?, limit: Minutes) -> Change {
  match (is_within(before, limit), is_within(after, limit)) {
    (false, true) => :gains
    (true, false) => :loses
    (true, true) => :stays_in
    (false, false) => :stays_out
  }
}

// Any walk is shorter than having none.
fn is_shorter(walk: Walk?, other: Walk?) -> Bool {
  found = walk else return false
  if other is some(rival) { found.ms < rival.ms } else { true }
}

// `gain` and `lose` count the residents who cross the limit. `shorter` and `longer` count all whose
// walk changes, on either side of it.
pub data Comparison { gain: Int = 0, lose: Int = 0, shorter: Int = 0, longer: Int = 0 }

// Those who are within the limit by the first walks, and not by the second.
spec fn residents_only_within(homes: [Home], first: Walks, second: Walks, limit: Minutes) -> Int {
  residents_where(homes, home => {
    is_within(walk_of(home, first), limit) and not is_within(walk_of(home, second), limit)
  })
}

pub fn compare(homes: [Home], before: Walks, after: Walks, limit: Minutes) -> Comparison {
  claim result.gain == residents_only_within(homes, after, before, limit)
  claim result.lose == residents_only_within(homes, before, after, limit)
  claim result.gain - result.lose
    == residents_within(homes, after, limit) - residents_within(homes, before, limit)

  var counts = Comparison {}
  for at, home in homes {
    invariant counts.gain == residents_only_within(homes[..at], after, before, limit)
    invariant counts.lose == residents_only_within(homes[..at], before, after, limit)
    invariant counts.gain - counts.lose
      == residents_within(homes[..at], after, limit) - residents_within(homes[..at], before, limit)

    (was, now) = (before.from[home.corner], after.from[home.corner])
    match change(was, now, limit) {
      :gains => counts.gain += home.residents
      :loses => counts.lose += home.residents
      :stays_in | :stays_out => {}
    }

    if is_shorter(now, was) { counts.shorter += home.residents }
    if is_shorter(was, now) { counts.longer += home.residents }
  }

  counts
}
