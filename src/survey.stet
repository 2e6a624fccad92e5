// A plan, measured against today's stops in one view, at one limit and by one counting.
part survey_rules

import ./plan { Plan }
import ./reach { Change, Comparison, Minutes, Tally }
import ./town { Town }
import ./trips { Counting, Trips }
import ./ways { Mode }

// It holds what it was worked out from and can't be edited, so its numbers are never out of date.
pub type Survey {
  pub readonly plan: Plan,
  pub readonly mode: Mode,
  pub readonly limit: Minutes,
  pub readonly counting: Counting,
  pub readonly trips_today: Trips,
  pub readonly trips: Trips,
  pub readonly tally_today: Tally,
  pub readonly tally: Tally,
  pub readonly comparison: Comparison,
}

pub fn todays_trips(town: Town, mode: Mode, counting: Counting) -> Trips {
  Trips.new(Plan.today(town).walks(town, mode), counting)
}

pub fn Survey.new(
  town: Town,
  plan: Plan,
  mode: Mode,
  limit: Minutes,
  counting: Counting,
) -> Survey {
  claim result.plan == plan, result.mode == mode, result.limit == limit, result.counting == counting
  claim result.is_of(town)

  trips_today = todays_trips(town, mode, counting)
  trips = Trips.new(plan.walks(town, mode), counting)
  Survey.counted(town, plan, mode, limit, counting, trips_today, trips)
}

// The same survey, counting only to the bus. It saves searching again.
pub fn Survey.to_the_bus(self, town: Town) -> Survey {
  proved require @is_of(town)
  claim result.plan == @plan, result.mode == @mode, result.limit == @limit
  claim result.counting is :to_the_bus, result.is_of(town)

  trips_today = Trips.new(@trips_today.to_bus, :to_the_bus)
  trips = Trips.new(@trips.to_bus, :to_the_bus)
  Survey.counted(town, @plan, @mode, @limit, :to_the_bus, trips_today, trips)
}

fn Survey.counted(
  town: Town,
  plan: Plan,
  mode: Mode,
  limit: Minutes,
  counting: Counting,
  take trips_today: Trips,
  take trips: Trips,
) -> Survey {
  tally_today = reach.tally(town.homes, trips_today, limit)
  tally = reach.tally(town.homes, trips, limit)
  comparison = reach.compare(town.homes, trips_today, trips, limit)
  Survey { plan, mode, limit, counting, trips_today, trips, tally_today, tally, comparison }
}

pub fn Survey.change_at(self, corner: Size) -> Change {
  claim result.is_between(@trips_today.spec_slower(corner), @trips.spec_slower(corner), @limit)

  reach.change(@trips_today.slower(corner), @trips.slower(corner), @limit)
}

// A loss matters more, so a corner that loses the bus is marked as that instead.
pub fn Survey.is_marked_too_far_home(self, corner: Size) -> Bool {
  claim result
    == (reach.is_too_far_home(corner, @trips, @limit)
      and not reach.is_served(corner, @trips_today, @limit))

  @trips.homeward is not none
    and reach.is_within(@trips.to_bus.from[corner], @limit)
    and @change_at(corner) is :stays_out
}

// Whether any corner's walk, to the bus or home, is longer or gone by the second plan.
pub fn lengthens_a_walk(town: Town, before: Plan, after: Plan, mode: Mode) -> Bool {
  claim every first: Survey, second: Survey {
    if are_surveys_of(first, second, town, before, after, mode) {
      agrees_with(result, first, second)
    }
  }

  was = Trips.new(before.walks(town, mode), :both_ways)
  now = Trips.new(after.walks(town, mode), :both_ways)
  proof searches_agree_with_surveys(town, before, after, mode, was, now)
  now.has_longer_walk_than(was)
}
