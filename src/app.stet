// The state of the interface, and what the planner can do to it. It knows nothing about the screen.
part editing, editing_rules

import unicode
import ./camera { Bounds, Zoom }
import ./cursor { Heading }
import ./plan { Plan }
import ./reach { Minutes }
import ./report { Report }
import ./suggest { Suggestion }
import ./survey { Survey }
import ./town { Town }
import ./trips { Counting }
import ./ways { Kind, Mode, Way }

const usual_limit: Minutes = 5

// What the map's colors stand for.
pub type Layer = reach | time | height

pub type Dialog =
  | help
  | search
  | suggestions(List<Suggestion>)
  | comparison(Text)
  | save
  | open(List<Text>)
  | quit

// A proposal that undoing can bring back. It was put aside if going back to today or opening
// another took its place, and not an edit.
data Earlier { plan: Frozen<Plan>, is_put_aside: Bool }

// This is copied for every key, so whatever is large is Frozen.
pub type App {
  pub readonly town: Frozen<Town>,
  pub readonly bounds: Bounds,
  pub readonly survey: Frozen<Survey>,
  pub readonly cursor: Size,
  pub readonly zoom: Zoom = 0,
  // The first end and the kind of the crossing that's being drawn.
  pub readonly drawing: (Size, Kind)? = none,
  pub readonly layer: Layer = :reach,
  pub dialog: Dialog? = none,
  // What has been typed into the dialog, and which row of its list is selected.
  pub typed: Text = "",
  pub selected: Size = 0,
  // What the last key did, or why it did nothing.
  pub notice: Text = "",
  // Every proposal that has been saved or opened since the program started.
  saved: List<Frozen<Plan>> = [],
  earlier: List<Earlier> = [],
  // Where on the route the last slide ended, which matters if the bus passes that corner twice.
  route_position: Int = 0,
}
  // Whatever the planner does, the numbers are right for the plan, view, limit and counting.
  claim @survey.is_of(@town.value)
  claim every method { identical(@town, old @town) }
  claim every pub method except [toggle_step_free] { @survey.mode == old @survey.mode }
  claim every pub method except [change_limit] { @survey.limit == old @survey.limit }
  claim every pub method except [toggle_counting] { @survey.counting == old @survey.counting }

  // Today's walks and totals don't depend on the proposal.
  claim identical(
    @survey.trips_today,
    survey.todays_trips(@town.value, @survey.mode, @survey.counting),
  )
  claim @survey.tally_today == reach.tally(@town.homes, @survey.trips_today, @survey.limit)

  // Nobody is counted at a stop that no bus passes, even after an undo.
  claim @survey.plan.has_bus_at_every_stop(@town.value)
  claim every step in @earlier { step.plan.has_bus_at_every_stop(@town.value) }

  // Work that was put aside stays until it's brought back, and no edit passes for a save.
  claim every pub method except [undo] {
    every step in old @earlier { @earlier.has(step) }
  }
  claim every pub method except [mark_saved, open] { @saved == old @saved }

  // Only these can lengthen a walk or stop counting one, so adding a stop or a crossing can't.
  claim every pub method except [
    toggle_step_free,
    toggle_counting,
    slide_stop,
    remove_stop,
    erase_crossing,
    undo,
    reset,
    open,
  ] { @survey.is_no_worse_than(old @survey.value) }

pub fn App.new(take town: Town) -> App {
  survey = Survey.new(town, Plan.today(town), :with_stairs, usual_limit, :to_the_bus)
  App {
    bounds: Bounds.around(town.corners),
    survey: Frozen.of(survey),
    cursor: town.stops.first()?.corner else 0,
    town: Frozen.of(town),
  }
}

// All that a survey is worked out from, besides the town.
data Inputs { plan: Plan, mode: Mode, limit: Minutes, counting: Counting }

fn App.inputs(self) -> Inputs {
  Inputs {
    plan: @survey.plan,
    mode: @survey.mode,
    limit: @survey.limit,
    counting: @survey.counting,
  }
}

fn App.measure(edit self, inputs: Inputs) {
  proved require inputs.plan.has_bus_at_every_stop(@town.value)
  claim @survey.plan == inputs.plan, @survey.mode == inputs.mode
  claim @survey.limit == inputs.limit, @survey.counting == inputs.counting
  claim if inputs.plan.includes(old @survey.plan)
      and inputs.mode == old @survey.mode
      and inputs.counting == old @survey.counting {
    @survey.is_no_worse_than(old @survey.value)
  } by {
    survey.adding_never_lengthens(@town.value, old @survey.value, @survey.value)
  }

  Inputs { plan, mode, limit, counting } = inputs
  @survey = Frozen.of(Survey.new(@town.value, plan, mode, limit, counting))
}

pub fn App.toggle_step_free(edit self) {
  claim @survey.mode != old @survey.mode, @survey.plan == old @survey.plan

  mode: Mode = if @survey.mode is :step_free { :with_stairs } else { :step_free }
  @measure(Inputs { ..@inputs(), mode })
}

pub fn App.toggle_counting(edit self) {
  claim @survey.counting != old @survey.counting, @survey.plan == old @survey.plan

  counting: Counting = if @survey.counting is :both_ways { :to_the_bus } else { :both_ways }
  @measure(Inputs { ..@inputs(), counting })
}

pub fn App.change_limit(edit self, minutes: Int) {
  claim if old @survey.limit + minutes >= 1 { @survey.limit == old @survey.limit + minutes }
  claim @survey.plan == old @survey.plan

  limit = Minutes.of(@survey.limit + minutes) else return
  @measure(Inputs { ..@inputs(), limit })
}

pub fn App.next_layer(edit self) { @layer = Layer.all[(Int(@layer) + 1) % Layer.all.size] }

pub fn App.change_zoom(edit self, levels: Int) { @zoom = Zoom.of(@zoom + levels) else return }

pub fn App.move_cursor(edit self, heading: Heading, corners: Size) {
  for _ in 0..corners {
    @cursor = cursor.neighbor(@town.corners, @cursor, heading) else return
  }
}

pub fn App.ask(edit self, take dialog: Dialog) { (@dialog, @typed, @selected) = (dialog, "", 0) }

pub fn App.search(edit self) {
  @dialog = none
  if @typed.is_blank() { return }
  @cursor = cursor.search(@town.value, @cursor, unicode.trim(@typed))
    else return @say("No corner or street is called {@typed}.")
}

pub fn App.compare(edit self) {
  summary = Report.new(@town.value, @survey.plan, @survey.limit).summary()
  @ask(:comparison(summary))
}

fn App.is_unsaved(self, plan: Plan) -> Bool {
  plan != Plan.today(@town.value) and @saved.all(saved => saved.value != plan)
}

pub fn App.shows_unsaved_work(self) -> Bool { @is_unsaved(@survey.plan) }

// Whether quitting would drop an unsaved proposal, either on the map or put aside.
pub fn App.has_unsaved_work(self) -> Bool {
  @shows_unsaved_work() or @earlier.any(step => step.is_put_aside and @is_unsaved(step.plan.value))
}

pub fn App.mark_saved(edit self, name: Str) {
  @dialog = none
  @saved.push(Frozen.of(@survey.plan))
  @say("Saved in proposals/{name}, with its comparison.")
}

pub fn App.say(edit self, take notice: Text) { @notice = notice }
