// What the claims on the edits mean.
part of app

import ./plan { have_same_ends }

spec fn App.has_room_for(self, stop: Stop) -> Bool {
  @town.route.has(stop.corner) and every other in @survey.plan.stops { other.corner != stop.corner }
}

spec fn App.suggested(self) -> [Suggestion] {
  if @dialog is some(:suggestions(listed)) { listed } else { [] }
}

// ## Finishing a crossing

// Nothing is added but what was drawn, so new stairs can't pass for a footbridge.
spec fn App.adds_only_what_was_drawn(self, before: App) -> Bool {
  every way in @survey.plan.crossings {
    before.survey.plan.crossings.has(way)
      or (before.drawing == (way.from, way.kind) and way.to == before.cursor)
  }
}

// The crossing is added in one edit, which is one step to undo.
spec fn App.adds_draft(self, before: App) -> Bool {
  before.draft_crossing() is some(drawn)
    and @survey.plan.draws(drawn, before.survey.plan)
    and @earlier
      == before.earlier + [Earlier { plan: Frozen.of(before.survey.plan), is_put_aside: false }]
}

spec fn App.rightly_refuses_draft(self, before: App) -> Bool {
  @survey.plan == before.survey.plan
    and if before.draft_crossing() is some(drawn) {
      may_be_refused(drawn, @town.value, @survey.plan)
    }
}

// A crossing that isn't there yet is refused only for the sake of a walk.
spec fn may_be_refused(drawn: Way, town: Town, plan: Plan) -> Bool {
  drawn.from == drawn.to
    or (any way in plan.crossings { have_same_ends(way, drawn) and way.kind == drawn.kind })
    or lengthens_in_either_view(town, plan, plan.with_crossing(drawn))
}

// A plan that includes the earlier one lengthens no walk, by `survey.adding_never_lengthens`.
spec fn spares_every_walk(town: Town, before: Plan, after: Plan) -> Bool {
  after.includes(before) or not lengthens_in_either_view(town, before, after)
}

spec fn lengthens_in_either_view(town: Town, before: Plan, after: Plan) -> Bool {
  survey.lengthens_a_walk(town, before, after, :with_stairs)
    or survey.lengthens_a_walk(town, before, after, :step_free)
}
