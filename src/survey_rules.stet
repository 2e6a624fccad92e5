// What a survey's numbers mean, and what holds between two surveys of one town.
part of survey

import ./walks
import ./ways { are_links_of, is_walkable }

// Every walk and count follows from the town and from the survey's own plan, view, limit and
// counting. Today is measured like the proposal, with none of its stops or crossings.
pub spec fn Survey.is_of(self, town: Town) -> Bool {
  @trips_today.counting() == @counting
    and @trips.counting() == @counting
    and @trips_today.to_bus.from.size == town.corners.size
    and @trips_today.to_bus.stops == town.stops.map(stop => stop.corner)
    and are_links_of(@trips_today.to_bus.network.links, town.ways, @mode)
    and @plan.gives(@trips.to_bus, town, @mode)
    and @tally_today.is_of(town.homes, @trips_today, @limit)
    and @tally.is_of(town.homes, @trips, @limit)
    and @comparison.is_of(town.homes, @trips_today, @trips, @limit)
}

// Everyone who had a walk by the other's plan has one by this plan, which takes no longer. That
// goes for each way that's counted.
pub spec fn Survey.is_no_worse_than(self, other: Survey) -> Bool {
  @trips.to_bus.from.size == other.trips.to_bus.from.size
    and every corner in 0..@trips.to_bus.from.size { @trips.is_no_worse_at(corner, other.trips) }
}

spec fn are_surveys_of(
  first: Survey,
  second: Survey,
  town: Town,
  before: Plan,
  after: Plan,
  mode: Mode,
) -> Bool {
  first.is_of(town)
    and second.is_of(town)
    and first.plan == before
    and second.plan == after
    and first.mode == mode
    and second.mode == mode
    and first.counting == second.counting
}

// Counting to the bus, the surveys don't show that a walk home got longer.
spec fn agrees_with(is_longer: Bool, first: Survey, second: Survey) -> Bool {
  if is_longer {
    first.counting is :to_the_bus or not second.is_no_worse_than(first)
  } else {
    second.is_no_worse_than(first)
  }
}

// Any search of a survey's plan in its view finds the times that it counts.
proof fn times_agree(town: Town, survey: Survey, found: Trips) {
  require survey.is_of(town), survey.plan.gives(found.to_bus, town, survey.mode)
  require found.counting() is :both_ways
  claim every corner in 0..town.corners.size {
    survey.trips.spec_walk_to_bus(corner)?.ms == found.spec_walk_to_bus(corner)?.ms
      and (survey.counting is :to_the_bus
        or survey.trips.spec_walk_home(corner)?.ms == found.spec_walk_home(corner)?.ms)
  } by {
    walks.more_never_lengthens(survey.trips.to_bus, found.to_bus, corner)
    walks.more_never_lengthens(found.to_bus, survey.trips.to_bus, corner)
    if survey.counting is :both_ways {
      trips.more_never_lengthens(survey.trips, found, corner)
      trips.more_never_lengthens(found, survey.trips, corner)
    }
  }
}

// Comparing any searches of two plans says the same as comparing any surveys of them.
proof fn searches_agree_with_surveys(
  town: Town,
  before: Plan,
  after: Plan,
  mode: Mode,
  was: Trips,
  now: Trips,
) {
  require before.gives(was.to_bus, town, mode), was.counting() is :both_ways
  require after.gives(now.to_bus, town, mode), now.counting() is :both_ways
  claim every first: Survey, second: Survey {
    if are_surveys_of(first, second, town, before, after, mode) {
      agrees_with(
        not every corner in 0..town.corners.size { now.is_no_worse_at(corner, was) },
        first,
        second,
      )
    }
  } by {
    times_agree(town, first, was)
    times_agree(town, second, now)
    prove every corner in 0..town.corners.size {
      if first.counting is :both_ways {
        second.trips.is_no_worse_at(corner, first.trips) == now.is_no_worse_at(corner, was)
      }
    }
  }
}

pub proof fn adding_never_lengthens(town: Town, before: Survey, after: Survey) {
  require before.is_of(town), after.is_of(town)
  require after.plan.includes(before.plan), after.mode == before.mode
  require after.counting == before.counting
  claim after.is_no_worse_than(before)

  prove every corner in 0..town.corners.size {
    after.trips.is_no_worse_at(corner, before.trips)
  } by {
    trips.more_never_lengthens(before.trips, after.trips, corner)
  }
}

pub proof fn ways_home_follow_what_is_drawn(town: Town, survey: Survey, corner: Size) {
  require survey.is_of(town), corner < town.corners.size
  claim if survey.trips.path_home(corner) returns path {
    every step in path {
      is_walkable(step, town.ways + survey.plan.crossings, survey.mode)
        and not (survey.mode is :step_free and step.kind is :stairs)
    }
  }
}

pub proof fn stops_keep_the_network(town: Town, before: Survey, after: Survey) {
  require before.is_of(town), after.is_of(town)
  require after.plan.crossings == before.plan.crossings, after.mode == before.mode
  require after.counting == before.counting
  claim after.trips.has_same_network(before.trips)
}
