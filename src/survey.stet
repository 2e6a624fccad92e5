// A plan, measured against today's stops in one view and at one limit.
import ./plan { Plan }
import ./reach { Change, Comparison, Minutes, Tally }
import ./town { Town }
import ./walks { Walks }
import ./ways { Mode }

// It holds what it was worked out from and can't be edited, so its numbers are never out of date.
pub type Survey {
  pub readonly plan: Plan,
  pub readonly mode: Mode,
  pub readonly limit: Minutes,
  pub readonly walks_today: Walks,
  pub readonly walks: Walks,
  pub readonly tally_today: Tally,
  pub readonly tally: Tally,
  pub readonly comparison: Comparison,
}

pub fn Survey.new(town: Town, plan: Plan, mode: Mode, limit: Minutes) -> Survey {
  walks_today = Plan.today(town).walks(town, mode)
  walks = plan.walks(town, mode)
  tally_today = reach.tally(town.homes, walks_today, limit)
  tally = reach.tally(town.homes, walks, limit)
  comparison = reach.compare(town.homes, walks_today, walks, limit)
  Survey { plan, mode, limit, walks_today, walks, tally_today, tally, comparison }
}

pub fn Survey.change_at(self, corner: Size) -> Change {
  reach.change(@walks_today.from[corner], @walks.from[corner], @limit)
}
