// A plan, measured against today's stops in one view, at one limit and by one counting.
import ./plan { Plan }
import ./reach { Change, Comparison, Minutes, Tally }
import ./town { Town }
import ./trips { Counting, Trips }
import ./walks
import ./ways { Mode, are_links_of, is_walkable }

// It holds what it was worked out from and can't be edited, so its numbers are never out of date.
pub type Survey {
  pub readonly plan: Plan,
  pub readonly mode: Mode,
  pub readonly limit: Minutes,
  pub readonly counting: Counting,
  pub readonly trips_today: Trips,
  pub readonly trips: Trips,
  pub readonly tally_today: Tally,
  pub readonly tally: Tally,
  pub readonly comparison: Comparison,
}

// Every walk and count follows from the town and from the survey's own plan, view, limit and
// counting. Today is measured like the proposal, with none of its stops or crossings.
pub spec fn Survey.is_of(self, town: Town) -> Bool {
  @trips_today.counting() == @counting
    and @trips.counting() == @counting
    and @trips_today.to_bus.from.size == town.corners.size
    and @trips_today.to_bus.stops == town.stops.map(stop => stop.corner)
    and are_links_of(@trips_today.to_bus.network.links, town.ways, @mode)
    and @plan.gives(@trips.to_bus, town, @mode)
    and @tally_today.is_of(town.homes, @trips_today, @limit)
    and @tally.is_of(town.homes, @trips, @limit)
    and @comparison.is_of(town.homes, @trips_today, @trips, @limit)
}

pub fn todays_trips(town: Town, mode: Mode, counting: Counting) -> Trips {
  Trips.new(Plan.today(town).walks(town, mode), counting)
}

pub fn Survey.new(
  town: Town,
  plan: Plan,
  mode: Mode,
  limit: Minutes,
  counting: Counting,
) -> Survey {
  claim result.plan == plan, result.mode == mode, result.limit == limit, result.counting == counting
  claim result.is_of(town)

  trips_today = todays_trips(town, mode, counting)
  trips = Trips.new(plan.walks(town, mode), counting)
  Survey.counted(town, plan, mode, limit, counting, trips_today, trips)
}

// The same survey, counting only to the bus. It saves searching again.
pub fn Survey.to_the_bus(self, town: Town) -> Survey {
  proved require @is_of(town)
  claim result.plan == @plan, result.mode == @mode, result.limit == @limit
  claim result.counting is :to_the_bus, result.is_of(town)

  trips_today = Trips.new(@trips_today.to_bus, :to_the_bus)
  trips = Trips.new(@trips.to_bus, :to_the_bus)
  Survey.counted(town, @plan, @mode, @limit, :to_the_bus, trips_today, trips)
}

fn Survey.counted(
  town: Town,
  plan: Plan,
  mode: Mode,
  limit: Minutes,
  counting: Counting,
  take trips_today: Trips,
  take trips: Trips,
) -> Survey {
  tally_today = reach.tally(town.homes, trips_today, limit)
  tally = reach.tally(town.homes, trips, limit)
  comparison = reach.compare(town.homes, trips_today, trips, limit)
  Survey { plan, mode, limit, counting, trips_today, trips, tally_today, tally, comparison }
}

pub fn Survey.change_at(self, corner: Size) -> Change {
  claim result.is_between(@trips_today.timed_walk(corner), @trips.timed_walk(corner), @limit)

  reach.change(@trips_today.slower(corner), @trips.slower(corner), @limit)
}

// A loss matters more, so a corner that loses the bus is marked as that instead.
pub fn Survey.is_marked_too_far_home(self, corner: Size) -> Bool {
  claim result
    == (reach.is_too_far_home(corner, @trips, @limit)
      and not reach.is_served(corner, @trips_today, @limit))

  @trips.home is not none
    and reach.is_within(@trips.to_bus.from[corner], @limit)
    and @change_at(corner) is :stays_out
}

// Whether any corner's walk, to the bus or home, is longer or gone by the second plan.
pub fn lengthens_a_walk(town: Town, before: Plan, after: Plan, mode: Mode) -> Bool {
  claim every first: Survey, second: Survey {
    if are_surveys_of(first, second, town, before, after, mode) {
      agrees_with(result, first, second)
    }
  }

  was = Trips.new(before.walks(town, mode), :both_ways)
  now = Trips.new(after.walks(town, mode), :both_ways)
  is_longer = now.has_longer_walk_than(was)
  prove every first: Survey, second: Survey {
    if are_surveys_of(first, second, town, before, after, mode) {
      agrees_with(is_longer, first, second)
    }
  } by {
    times_agree(town, first, was)
    times_agree(town, second, now)
    prove every corner in 0..town.corners.size {
      if first.counting is :both_ways {
        second.trips.is_no_worse_at(corner, first.trips) == now.is_no_worse_at(corner, was)
      }
    }
  }

  is_longer
}

// Everyone who had a walk by the other's plan has one by this plan, which takes no longer. That
// goes for each way that's counted.
pub spec fn Survey.is_no_worse_than(self, other: Survey) -> Bool {
  @trips.to_bus.from.size == other.trips.to_bus.from.size
    and every corner in 0..@trips.to_bus.from.size { @trips.is_no_worse_at(corner, other.trips) }
}

spec fn are_surveys_of(
  first: Survey,
  second: Survey,
  town: Town,
  before: Plan,
  after: Plan,
  mode: Mode,
) -> Bool {
  first.is_of(town)
    and second.is_of(town)
    and first.plan == before
    and second.plan == after
    and first.mode == mode
    and second.mode == mode
    and first.counting == second.counting
}

// Counting to the bus, the surveys don't show that a walk home got longer.
spec fn agrees_with(is_longer: Bool, first: Survey, second: Survey) -> Bool {
  if is_longer {
    first.counting is :to_the_bus or not second.is_no_worse_than(first)
  } else {
    second.is_no_worse_than(first)
  }
}

// Any search of a survey's plan in its view finds the times that it counts.
proof fn times_agree(town: Town, survey: Survey, found: Trips) {
  require survey.is_of(town), survey.plan.gives(found.to_bus, town, survey.mode)
  require found.counting() is :both_ways
  claim every corner in 0..town.corners.size {
    survey.trips.walk_to_bus(corner)?.ms == found.walk_to_bus(corner)?.ms
      and (survey.counting is :to_the_bus
        or survey.trips.walk_home(corner)?.ms == found.walk_home(corner)?.ms)
  } by {
    walks.more_never_lengthens(survey.trips.to_bus, found.to_bus, corner)
    walks.more_never_lengthens(found.to_bus, survey.trips.to_bus, corner)
    if survey.counting is :both_ways {
      trips.more_never_lengthens(survey.trips, found, corner)
      trips.more_never_lengthens(found, survey.trips, corner)
    }
  }
}

pub proof fn adding_never_lengthens(town: Town, before: Survey, after: Survey) {
  require before.is_of(town), after.is_of(town)
  require after.plan.includes(before.plan), after.mode == before.mode
  require after.counting == before.counting
  claim after.is_no_worse_than(before)

  prove every corner in 0..town.corners.size {
    after.trips.is_no_worse_at(corner, before.trips)
  } by {
    trips.more_never_lengthens(before.trips, after.trips, corner)
  }
}

pub proof fn ways_home_follow_what_is_drawn(town: Town, survey: Survey, corner: Size) {
  require survey.is_of(town), corner < town.corners.size
  claim if survey.trips.path_home(corner) returns path {
    every step in path {
      is_walkable(step, town.ways + survey.plan.crossings, survey.mode)
        and not (survey.mode is :step_free and step.kind is :stairs)
    }
  }
}

pub proof fn stops_keep_the_network(town: Town, before: Survey, after: Survey) {
  require before.is_of(town), after.is_of(town)
  require after.plan.crossings == before.plan.crossings, after.mode == before.mode
  require after.counting == before.counting
  claim after.trips.has_same_network(before.trips)
}
