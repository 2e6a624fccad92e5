// The changes that a planner can make to the proposal.
part of app

import ./town { Stop }
import ./wording

fn App.adopt(edit self, plan: Plan, take notice: Text, puts_aside: Bool = false) {
  proved require plan.has_bus_at_every_stop(@town.value)
  claim @survey.plan == plan
  claim if plan.includes(old @survey.plan) { @survey.is_no_worse_than(old @survey.value) }
  claim identical(@survey.trips_today, old @survey.trips_today)
  claim @survey.tally_today == old @survey.tally_today

  @earlier.push(Earlier { plan: Frozen.of(@survey.plan), is_put_aside: puts_aside })
  @measure(Inputs { ..@inputs(), plan })
  @say(notice)
}

pub fn App.undo(edit self) {
  step = @earlier.pop() else return @say("There's nothing to undo.")
  @measure(Inputs { ..@inputs(), plan: step.plan.value })
  @say("Undone.")
}

pub fn App.reset(edit self) {
  claim @has_unsaved_work() == (old self).has_unsaved_work()

  @adopt(Plan.today(@town.value), "Back to today's stops.", puts_aside: true)
}

// The route, or another line's stops, may have changed since the plan was saved.
pub fn App.open(edit self, name: Str, plan: Plan) {
  claim if plan.has_bus_at_every_stop(@town.value) {
    @survey.plan == plan
  } else {
    @survey.plan == old @survey.plan
  }

  // Unsaved work still counts as that, unless it's the same as the proposal that's opened.
  claim if (old self).shows_unsaved_work() and plan != old @survey.plan { @has_unsaved_work() }

  if plan.stops.first_where(stop => not @town.has_bus_at(stop.corner)) is some(stranded) {
    corner = @town.corners[stranded.corner].id
    return @say("Can't open: no bus passes {stranded.name}, at corner {corner}.")
  }

  @dialog = none
  @saved.push(Frozen.of(plan))
  @adopt(plan, "Opened {name}. To get back what you had, press u.", puts_aside: true)
}

// Moves the cursor to the next or the previous stop. From elsewhere, it goes to the corner's own.
pub fn App.visit_stop(edit self, step: Int) {
  stops = @survey.plan.stops[..]
  corners = Set.of(stops.map(stop => stop.corner)).keys()
  if corners.is_empty() { return @say("There are no stops.") }
  @cursor = if corners.find(@cursor) is some(at) {
    corners[(at + step).floor_mod(corners.size)]
  } else {
    stops[@survey.trips.to_bus.from[@cursor]?.stop else 0].corner
  }
}

// A stop at the cursor takes the name of a candidate there, or of today's stop, if it can.
fn App.stop_here(self) -> Stop {
  (@survey.plan.candidates + @town.candidates + @town.stops).first_where(
    stop => stop.corner == @cursor
  ) else Stop { name: "New {@town.corners[@cursor].id}", corner: @cursor }
}

pub fn App.add_stop(edit self) { @place_stop(@stop_here()) }

fn App.place_stop(edit self, stop: Stop) {
  claim if (old self).has_room_for(stop) {
    @survey.plan.stops == old @survey.plan.stops + [stop]
      and @survey.plan.crossings == old @survey.plan.crossings
  } else {
    @survey.plan == old @survey.plan
  }

  claim @survey.is_no_worse_than(old @survey.value)

  if @survey.plan.stop_at(stop.corner) is not none { return @say("There's already a stop here.") }
  if not @town.route.has(stop.corner) { return @say("The bus doesn't pass this corner.") }
  @adopt(@survey.plan.with_stop(stop), "Added {stop.name}.")
}

pub fn App.remove_stop(edit self) {
  number = @survey.plan.stop_at(@cursor) else return @say("There's no stop here. Tab goes to one.")
  var plan = copy @survey.plan
  removed = plan.stops.remove(number)
  @adopt(plan, "Removed {removed.name}.")
}

// Slides the cursor's stop to the route's next free corner, or its previous one if `step` is -1.
pub fn App.slide_stop(edit self, step: Int) {
  require step.abs() == 1

  number = @survey.plan.stop_at(@cursor) else return @say("There's no stop here. Tab goes to one.")
  var position = @route_position
  if @town.route.get(position) != @cursor {
    position = @town.route.find(@cursor) else return @say("This stop isn't on the route.")
  }

  var plan = copy @survey.plan
  while plan.stop_at(@town.route[position]) is not none {
    position += step
    if not 0 <= position < @town.route.size {
      return @say("The route has no free corner that way.")
    }
  }

  (@route_position, @cursor) = (position, @town.route[position])
  plan.stops[number].corner = @cursor
  @adopt(plan, "Moved {plan.stops[number].name} to {@town.corners[@cursor].id}.")
}

pub fn App.start_crossing(edit self, kind: Kind) { @drawing = (@cursor, kind) }

pub fn App.cancel_crossing(edit self) { @drawing = none }

// The crossing that's being drawn, as far as the cursor.
pub fn App.draft_crossing(self) -> Way? {
  (start, kind) = try @drawing
  Way.straight(@town.corners, start, @cursor, kind)
}

type Refusal = one_end | already_drawn | lengthens_a_walk(Mode)

// Why the draft can't be added to the plan, or none if it can.
fn refusal_of(draft: Way, town: Town, plan: Plan) -> Refusal? {
  claim if result is none {
    spares_every_walk(town, plan, plan.with_crossing(draft))
  } else {
    may_be_refused(draft, town, plan)
  }

  if draft.from == draft.to { return :one_end }
  replaced = plan.replaced_by(draft)
  if replaced.any(way => way.kind == draft.kind) { return :already_drawn }

  // Stairs in place of a footbridge can lengthen a walk, even in the view that isn't shown.
  redrawn = plan.with_crossing(draft)
  if replaced.all(way => draft.is_as_good_as(way)) { return none }
  for mode in Mode.all {
    if survey.lengthens_a_walk(town, plan, redrawn, mode) { return :lengthens_a_walk(mode) }
  }

  none
}

fn Refusal.message(self, replaced: [Way]) -> Text {
  match self {
    :one_end => "Move to the other end first."
    :already_drawn => "That crossing is already drawn."
    :lengthens_a_walk(mode) => {
      walk = if mode is :step_free { "step-free walk" } else { "walk" }
      "That would lengthen a {walk}. To draw it anyway, erase the {wording.kinds(replaced)} first."
    }
  }
}

pub fn App.finish_crossing(edit self) {
  claim @adds_only_what_was_drawn(old self)
  claim if @earlier == old @earlier {
    @rightly_refuses_draft(old self)
  } else {
    @adds_draft(old self)
  }

  // App's own claim on walks speaks only of the view and the counting that are on.
  claim spares_every_walk(@town.value, old @survey.plan, @survey.plan)
  claim identical(@survey.trips_today, old @survey.trips_today)
  claim @survey.tally_today == old @survey.tally_today

  draft = @draft_crossing() else return
  replaced = @survey.plan.replaced_by(draft)
  refusal = refusal_of(draft, @town.value, @survey.plan)

  // A crossing that has just one end so far can still be finished.
  if refusal is not some(:one_end) { @drawing = none }
  if refusal is some(reason) { return @say(reason.message(replaced)) }
  verb = if replaced.is_empty() { "Added" } else { "Replaced {wording.kinds(replaced)} with" }
  @adopt(@survey.plan.with_crossing(draft), "{verb} {wording.crossing(@town.corners, draft)}.")
}

// If several crossings end at the cursor, this erases the newest.
pub fn App.erase_crossing(edit self) {
  number = @survey.plan.crossings.find_last_where(way => way.ends_at(@cursor))
    else return @say("No crossing of yours ends here.")
  var plan = copy @survey.plan
  erased = plan.crossings.remove(number)
  @adopt(plan, "Erased {wording.crossing(@town.corners, erased)}.")
}

pub fn App.toggle_candidate(edit self) {
  var plan = copy @survey.plan
  if plan.candidates.any(candidate => candidate.corner == @cursor) {
    plan.candidates.retain(candidate => candidate.corner != @cursor)
    return @adopt(plan, "This corner is no longer a candidate.")
  }

  if not @town.route.has(@cursor) { return @say("The bus doesn't pass this corner.") }
  plan.candidates.push(@stop_here())
  @adopt(plan, "Marked as a candidate.")
}

pub fn App.suggest(edit self) {
  claim if old @dialog is none {
    suggest.is_shortlist(
      @suggested(),
      @survey.plan.candidates,
      @town.homes,
      @survey.trips,
      @survey.limit,
    )
  }

  candidates = @survey.plan.candidates[..]
  if candidates.is_empty() { return @say("Mark some candidates first, with m.") }
  helpful = suggest.shortlist(candidates, @town.homes, @survey.trips, @survey.limit)
  if helpful.is_empty() { return @say("No candidate would shorten anyone's walk.") }
  @ask(:suggestions(helpful))
}

pub fn App.accept(edit self, suggestion: Suggestion) {
  // These are the walks that a suggestion's effect speaks of, so it does just what it promised.
  claim if (old self).has_room_for(suggestion.stop) {
    @survey.trips.adds_stop(old @survey.trips, suggestion.stop.corner)
  } by {
    survey.stops_keep_the_network(@town.value, old @survey.value, @survey.value)
  }

  (@dialog, @cursor) = (none, suggestion.stop.corner)
  @place_stop(suggestion.stop)
}
