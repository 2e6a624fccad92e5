// Counts the residents who are within a walk of the bus, and who gains or loses by a change.
part reach_rules

import ./town { Home }
import ./trips { Trips }
import ./walks { Walk, is_no_longer }

pub type Minutes = Int where it >= 1

// A walk that takes exactly the limit is within it.
pub fn is_within(walk: Walk?, limit: Minutes) -> Bool {
  claim result == is_in_reach(walk, limit)

  walk is some(found) and found.ms.ceil_div(60_000) <= limit
}

pub data Tally {
  // Those who are within reach, by the stop where they board.
  at_stop: List<Int>,
  // The same residents, by the stop where they get off. It's empty unless both ways are counted.
  off_at_stop: List<Int> = [],
  // Those whose walk to the bus is over the limit.
  too_far: Int = 0,
  // Those who reach the bus within the limit, but can't get home within it.
  too_far_home: Int = 0,
  // Those who have no path to any stop.
  cut_off: Int = 0,
}

pub fn Tally.within(self) -> Int { @at_stop.sum() }

pub fn Tally.everyone(self) -> Int { @within() + @too_far + @too_far_home + @cut_off }

pub fn tally(homes: [Home], trips: Trips, limit: Minutes) -> Tally {
  claim result.is_of(homes, trips, limit)

  var counts = Tally { at_stop: List.filled(trips.to_bus.stops.size, 0) }
  if trips.homeward is not none { counts.off_at_stop = counts.at_stop }
  for at, home in homes {
    invariant counts.is_of(homes[..at], trips, limit)

    match trips.to_bus.from[home.corner] {
      some(walk) if is_within(trips.slower(home.corner), limit) => {
        counts.at_stop[walk.stop] += home.residents
        if trips.walk_home(home.corner) is some(back) {
          counts.off_at_stop[back.stop] += home.residents
        }
      }
      some(walk) if is_within(walk, limit) => counts.too_far_home += home.residents
      some(_) => counts.too_far += home.residents
      none => counts.cut_off += home.residents
    }
  }

  counts
}

pub table Change | title: Str {
  gains          | "gains the bus"
  loses          | "loses the bus"
  stays_in       | "within reach"
  stays_out      | "out of reach"
}

pub fn change(before: Walk?, after: Walk?, limit: Minutes) -> Change {
  claim result.is_between(before, after, limit)

  match (is_within(before, limit), is_within(after, limit)) {
    (false, true) => :gains
    (true, false) => :loses
    (true, true) => :stays_in
    (false, false) => :stays_out
  }
}

// Any walk is shorter than having none.
fn is_shorter(walk: Walk?, other: Walk?) -> Bool {
  found = walk else return false
  if other is some(rival) { found.ms < rival.ms } else { true }
}

// `gain` and `lose` count the residents who cross the limit. `shorter` and `longer` count all whose
// walk changes, on either side of it.
pub data Comparison { gain: Int = 0, lose: Int = 0, shorter: Int = 0, longer: Int = 0 }

pub fn compare(homes: [Home], before: Trips, after: Trips, limit: Minutes) -> Comparison {
  claim result.is_of(homes, before, after, limit)

  var counts = Comparison {}
  for at, home in homes {
    invariant counts.is_of(homes[..at], before, after, limit)

    (was, now) = (before.slower(home.corner), after.slower(home.corner))

    // Most times stay the same, and this loop runs for every candidate.
    if was?.ms == now?.ms { continue }
    match change(was, now, limit) {
      :gains => counts.gain += home.residents
      :loses => counts.lose += home.residents
      :stays_in | :stays_out => {}
    }

    if is_shorter(now, was) { counts.shorter += home.residents }
    if is_shorter(was, now) { counts.longer += home.residents }
  }

  counts
}
