// The state of the interface, and what the planner can do to it. It knows nothing about the screen.
import ./camera { Bounds }
import ./plan { Plan }
import ./reach { Minutes }
import ./survey { Survey }
import ./town { Town }
import ./ways { Mode }

const usual_limit: Minutes = 5

// This is copied for every key, so whatever is large is Frozen.
pub type App {
  pub readonly town: Frozen<Town>,
  pub readonly bounds: Bounds,
  pub readonly survey: Frozen<Survey>,
}

pub fn App.new(take town: Town) -> App {
  survey = Survey.new(town, Plan.today(town), :with_stairs, usual_limit)
  App { bounds: Bounds.around(town.corners), survey: Frozen.of(survey), town: Frozen.of(town) }
}

fn App.measure(edit self, plan: Plan, mode: Mode, limit: Minutes) {
  @survey = Frozen.of(Survey.new(@town.value, plan, mode, limit))
}

pub fn App.toggle_step_free(edit self) {
  mode: Mode = if @survey.mode is :step_free { :with_stairs } else { :step_free }
  @measure(copy @survey.plan, mode, @survey.limit)
}

pub fn App.change_limit(edit self, minutes: Int) {
  limit = Minutes.of(@survey.limit + minutes) else return
  @measure(copy @survey.plan, @survey.mode, limit)
}
