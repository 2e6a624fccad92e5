// A plan, measured against today's stops in one view and at one limit.
import ./plan { Plan }
import ./reach { Change, Comparison, Minutes, Tally }
import ./town { Town }
import ./walks { Walks, is_no_longer }
import ./ways { Mode, are_links_of }

// It holds what it was worked out from and can't be edited, so its numbers are never out of date.
pub type Survey {
  pub readonly plan: Plan,
  pub readonly mode: Mode,
  pub readonly limit: Minutes,
  pub readonly walks_today: Walks,
  pub readonly walks: Walks,
  pub readonly tally_today: Tally,
  pub readonly tally: Tally,
  pub readonly comparison: Comparison,
}

// Every walk and count follows from the town and from the survey's own plan, view and limit. Today
// has the same view and limit as the proposal, and none of its stops or crossings.
pub spec fn Survey.is_of(self, town: Town) -> Bool {
  @walks_today.from.size == town.corners.size
    and @walks_today.stops == town.stops.map(stop => stop.corner)
    and are_links_of(@walks_today.network.links, town.ways, @mode)
    and @plan.gives(@walks, town, @mode)
    and @tally_today.is_of(town.homes, @walks_today, @limit)
    and @tally.is_of(town.homes, @walks, @limit)
    and @comparison.is_of(town.homes, @walks_today, @walks, @limit)
}

pub fn Survey.new(town: Town, plan: Plan, mode: Mode, limit: Minutes) -> Survey {
  claim result.plan == plan, result.mode == mode, result.limit == limit
  claim result.is_of(town)

  walks_today = Plan.today(town).walks(town, mode)
  walks = plan.walks(town, mode)
  tally_today = reach.tally(town.homes, walks_today, limit)
  tally = reach.tally(town.homes, walks, limit)
  comparison = reach.compare(town.homes, walks_today, walks, limit)
  Survey { plan, mode, limit, walks_today, walks, tally_today, tally, comparison }
}

pub fn Survey.change_at(self, corner: Size) -> Change {
  claim result.is_between(@walks_today.from[corner], @walks.from[corner], @limit)

  reach.change(@walks_today.from[corner], @walks.from[corner], @limit)
}

// Everyone who had a walk by the other's plan has one by this plan, which takes no longer.
pub spec fn Survey.is_no_worse_than(self, other: Survey) -> Bool {
  @walks.from.size == other.walks.from.size
    and every corner, walk in @walks.from { is_no_longer(walk, other.walks.from[corner]) }
}

pub proof fn adding_never_lengthens(town: Town, before: Survey, after: Survey) {
  require before.is_of(town), after.is_of(town)
  require after.plan.includes(before.plan), after.mode == before.mode
  claim after.is_no_worse_than(before)

  prove every corner in 0..town.corners.size {
    is_no_longer(after.walks.from[corner], before.walks.from[corner])
  } by {
    walks.more_never_lengthens(before.walks, after.walks, corner)
  }
}

pub proof fn stops_keep_the_network(town: Town, before: Survey, after: Survey) {
  require before.is_of(town), after.is_of(town)
  require after.plan.crossings == before.plan.crossings, after.mode == before.mode
  claim after.walks.has_same_network(before.walks)
}
