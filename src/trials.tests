// Generated keys and actions, with all that the program then shows checked against model.tests.
import csv
import unix { FakeProcess }
import extra/term_ui as ui
import ./desks { Desk, disk_with_sample, down, escape, side_panel }
import ./model { Model }
import ./plan { Plan }
import ./reach { Tally }
import ./survey { Survey }
import ./town { Town }
import ./towns { SmallCorner, SmallTown, hilltop, ravine_town, stops_at }
import ./trips { Counting }
import ./ways { Kind, Mode, Way }
import ./wording

with Fs, Disk, FileInfo, FileControl = disk_with_sample(), Process = FakeProcess.new()

// ## What the model expects

fn share_text(tally: Tally) -> Text {
  within = tally.at_stop.sum()
  everyone = within + tally.too_far + tally.too_far_home + tally.cut_off
  "{within.with_commas()} {wording.percent(within, everyone)}"
}

fn walk_text(model: Model, walks: Map<Size, (Int, Size)>, corner: Size) -> Text {
  (ms, stop) = walks.get(corner) else return "no path"
  seconds = (ms + 999) / 1000
  name = model.plan.stops[stop].name
  fitted = if name.size > 11 { "{name[..10]}…" } else { "{name}" }
  "{seconds / 60}:{(seconds % 60).zero_pad(2)} {fitted}"
}

fn trip_text(model: Model, corner: Size) -> Text {
  to_bus = walk_text(model, model.walks(), corner)
  if model.counting is :to_the_bus { return to_bus }
  "{to_bus}│home {walk_text(model, model.walks_home(), corner)}"
}

fn expect_side_panel(screen: Str, model: Model, corner: Size) {
  (today, tally) = (model.today(), model.tally())
  change = model.against(today)
  expect screen.contains(" {model.mode.title}, {model.limit} min ")
  expect screen.contains("Counting {model.counting.title}")
  expect screen.contains("│Today {share_text(today.tally())}│")
  expect screen.contains("│Proposal {share_text(tally)}│")
  expect screen.contains("Gain {wording.signed(change.gain)}│")
  expect screen.contains("Lose {wording.signed(-change.lose)}│")
  expect screen.contains("Too far home {tally.too_far_home.with_commas()}│")
    == (model.counting is :both_ways)
  expect screen.contains("│No path to a stop {tally.cut_off.with_commas()}│")
  expect side_panel(screen)
    .contains("│Today {trip_text(today, corner)}│Proposal {trip_text(model, corner)}│Stops")
  for number, stop in model.plan.stops {
    expect screen.contains("│{number + 1} {stop.name} {tally.at_stop[number].with_commas()}│")
  }
}

// In the step-free view, the model's usable ways have no stairs.
fn expect_walks(survey: Survey, model: Model) {
  (quickest, quickest_home, usable) = (model.walks(), model.walks_home(), model.usable_ways())
  for corner, walk in survey.trips.to_bus.from {
    expect walk.map(found => (found.ms, found.stop)) == quickest.get(corner)
    if model.counting is :both_ways {
      way_home = survey.trips.walk_home(corner)
      expect way_home.map(found => (found.ms, found.stop)) == quickest_home.get(corner)
    }

    for step in survey.trips.to_bus.path(corner) + survey.trips.path_home(corner) {
      expect usable.any(
        way => way.kind == step.kind and way.ends_at(step.from) and way.ends_at(step.to)
      )
    }
  }
}

fn expect_no_longer(before: Survey, after: Survey) {
  for corner, walk in before.trips.to_bus.from {
    was = walk else continue
    expect after.trips.to_bus.from[corner] is some(now) and now.ms <= was.ms
  }

  for corner in 0..before.trips.to_bus.from.size {
    was = before.trips.walk_home(corner) else continue
    expect after.trips.walk_home(corner) is some(now) and now.ms <= was.ms
  }
}

fn expect_suggestions(screen: Str, model: Model) {
  listed = model.suggestions()
  expect screen.contains("Best next stop") == not listed.is_empty()
  var rest = screen
  for each in listed {
    row = "{each.stop.name} {wording.signed(each.effect.gain)} {each.effect.shorter.with_commas()} "
    expect rest.contains(row)
    rest = rest.cut_text(row).1 else ""
  }
}

fn expect_comparison(text: Str, model: Model) {
  views: List<Text> = ["With stairs", "Step-free"]
  everyone = model.town.homes.sum(home => home.residents).with_commas()
  var totals = List<(Text, List<Text>)>(), by_stop = List<(Text, List<Text>)>()
  for (counting, label) in [
    (Counting.to_the_bus, "to the bus"),
    (Counting.both_ways, "both ways"),
  ] {
    models = Mode.all.map(mode => Model { ..model, mode, counting })
    (today, proposal) = (models.map(view => view.today().tally()), models.map(view => view.tally()))
    changes = models.map(view => view.against(view.today()))
    totals.append([
      ("Residents within {model.limit} min, {label}", views),
      ("Today", today.map(share_text)),
      ("Proposal", proposal.map(share_text)),
      ("Gain the bus", changes.map(change => wording.signed(change.gain))),
      ("Lose the bus", changes.map(change => wording.signed(-change.lose))),
      ("Of all {everyone} residents,", [label]),
      ("Walk less", changes.map(change => change.shorter.with_commas())),
      ("Walk more", changes.map(change => change.longer.with_commas())),
    ])
    for (when, title, stops, tallies) in [
      ("today", "Today's stops", model.town.stops, today),
      ("in the proposal", "Proposed stops", model.plan.stops, proposal),
    ] {
      var lists = List<(Text, List<List<Int>>)>()
      if counting is :to_the_bus {
        totals.push(("No path {when}", tallies.map(tally => tally.cut_off.with_commas())))
        lists.push((title, tallies.map(tally => tally.at_stop)))
      } else {
        totals.push(("Too far home {when}", tallies.map(tally => tally.too_far_home.with_commas())))
        lists.push(("Board at {title.lower_ascii()}", tallies.map(tally => tally.at_stop)))
        lists.push(("Get off at {title.lower_ascii()}", tallies.map(tally => tally.off_at_stop)))
      }

      for (heading, counts) in lists {
        by_stop.push(("{heading}, {label}", views))
        for number, stop in stops {
          by_stop.push(("{stop.name} ({stop.corner})", counts.map(at => at[number].with_commas())))
        }
      }
    }
  }

  expected = (totals + by_stop).map(((title, cells)) => "{title} {cells.join(" ")}")
  rows = text.lines().map(line => line.words().list().join(" "))
  expect rows.filter(row => not row.is_empty()).first_items(expected.size) == expected
}

// Adding up the sheet's rows by their stop's corner gives each corner's own residents.
fn expect_sheet_adds_up(sheet: Str, when: Str, model: Model) {
  var rows = csv.named_reader(sheet, ','), listed = Map<Text, Int>(), expected = Map<Text, Int>()
  while rows.next() {
    seconds = rows.get("seconds_{when}")?.to_int() else continue
    if rows.get("view") != model.mode.name or seconds > 60 * model.limit { continue }
    if model.counting is :both_ways {
      home_seconds = rows.get("home_seconds_{when}")?.to_int() else continue
      if home_seconds > 60 * model.limit { continue }
    }

    residents = rows.get("residents")?.to_int() else panic("each row has its residents")
    if residents > 0 {
      listed.get_or_insert(rows.get("stop_corner_{when}") else "", 0) += residents
    }
  }

  for number, count in model.tally().at_stop {
    if count > 0 {
      expected.get_or_insert("{model.plan.stops[number].corner}", 0) += count
    }
  }

  expect listed == expected
}

// ## Single keys

test "whatever is pressed, the numbers match the model, and stops stay apart on the route" (
  choices: List<u8>,
) {
  var desk = Desk.new(), is_step_free = false, is_both_ways = false, limit = 5
  for choice in choices.first_items(40) {
    // A session that has quit would ignore the rest of the keys.
    if desk.session.has_quit() { desk.session = ui.Session.new((80, 24)) }
    desk.press("")
    events = desk.session.active_events()
    (event, before) = (events[choice % events.size], desk.app)
    if before.dialog is none and event is :key(:char(key), _) {
      if key == 'f' { is_step_free = not is_step_free }
      if key == 'w' { is_both_ways = not is_both_ways }
      if key == ']' { limit += 1 }
      if key == '[' { limit = max(limit - 1, 1) }
    }

    desk.session.send_event(event)
    screen = desk.press("")
    model = Model {
      town: ravine_town(),
      plan: desk.app.survey.plan,
      mode: if is_step_free { :step_free } else { :with_stairs },
      limit,
      counting: if is_both_ways { :both_ways } else { :to_the_bus },
    }

    expect_walks(desk.app.survey.value, model)
    if desk.app.dialog is none { expect_side_panel(screen, model, desk.app.cursor) }
    if event is :key(:char('a') | :enter, _) and before.dialog is not some(:open(_)) {
      expect_no_longer(before.survey.value, desk.app.survey.value)
    }

    corners = desk.app.survey.plan.stops.map(stop => stop.corner)
    expect desk.app.survey.tally.everyone() == 147
    expect Set.of(corners).size == corners.size and not corners.has(hilltop)
  }
}

// ## Whole actions

// Single keys seldom add up to a finished crossing or an accepted suggestion, so these are whole.
type Action =
  | add(SmallCorner)
  | remove(SmallCorner)
  | slide(SmallCorner, is_forward: Bool)
  | draw(SmallCorner, SmallCorner, is_stairs: Bool)
  | erase(SmallCorner)
  | mark(SmallCorner)
  | accept(row: u8)
  | switch_view
  | switch_counting
  | change_limit(is_longer: Bool)
  | undo
  | reset

// The bus passes corners 0 to 4 of a small town, in that order.
const small_route: List<Size> = [0, 1, 2, 3, 4]

// A desk, and what should be on it.
type Trial { desk: Desk, model: Model, earlier: List<Plan> = [] }

// Every corner of the route is a candidate. The limit is two minutes, so that some walks are beyond
// it.
fn Trial.new(small: SmallTown) -> Trial {
  town = Town { ..small.build(), route: small_route, candidates: stops_at([3, 1, 4, 0, 2]) }
  var desk = Desk.new(town)
  desk.press("[[[")
  Trial { desk, model: Model { town, plan: Plan.today(town), mode: :with_stairs, limit: 2 } }
}

fn Trial.keys_for(self, action: Action) -> Text {
  match action {
    :add(corner) => "/{corner}\ra"
    :remove(corner) => "/{corner}\rx"
    :slide(corner, is_forward) => "/{corner}\r{if is_forward { "." } else { "," }}"
    :draw(from, to, is_stairs) => "/{from}\r{if is_stairs { "t" } else { "b" }}/{to}\r\r{escape}"
    :erase(corner) => "/{corner}\re"
    :mark(corner) => "/{corner}\rm"
    :accept(row) => {
      rows = @model.suggestions().size
      if rows == 0 { "g" } else { "g{down.repeat(row % rows)}\r" }
    }
    :switch_view => "f"
    :switch_counting => "w"
    :change_limit(is_longer) => if is_longer { "]" } else { "[" }
    :undo => "u"
    :reset => "r"
  }
}

// The plan after an edit, or none if the edit should be refused.
fn Trial.edited(self, action: Action) -> Plan? {
  var plan = @model.plan
  taken = plan.stops.map(stop => stop.corner)
  match action {
    :add(corner) => {
      if taken.has(corner) or not small_route.has(corner) { return none }
      plan.stops.append(stops_at([corner]))
    }
    :remove(corner) => _ = plan.stops.remove(try taken.find(corner))
    :slide(corner, is_forward) => {
      if not small_route.has(corner) { return none }
      free = small_route.filter(other => not taken.has(other) and (other > corner) == is_forward)
      next = try if is_forward { free.min() } else { free.max() }
      plan.stops[try taken.find(corner)].corner = next
    }
    :draw(from, to, is_stairs) => {
      kind: Kind = if is_stairs { :stairs } else { :footbridge }
      forth = Way.straight(@model.town.corners, from, to, kind)
      back = Way.straight(@model.town.corners, to, from, kind)
      if from == to or plan.crossings.has(forth) or plan.crossings.has(back) { return none }
      plan.crossings.retain(way => not (way.ends_at(from) and way.ends_at(to)))
      plan.crossings.push(forth)
      if @model.is_lengthened_by(plan) { return none }
    }
    :erase(corner) => {
      _ = plan.crossings.remove(try plan.crossings.find_last_where(way => way.ends_at(corner)))
    }
    :mark(corner) => {
      if not small_route.has(corner) { return none }
      plan.candidates.retain(stop => stop.corner != corner)
      if plan == @model.plan { plan.candidates.append(stops_at([corner])) }
    }
    :accept(row) => {
      listed = @model.suggestions()
      if listed.is_empty() { return none }
      plan.stops.push(listed[row % listed.size].stop)
    }
    :reset => plan = Plan { stops: @model.town.stops, candidates: @model.town.candidates }
    :switch_view | :switch_counting | :change_limit(_) | :undo => return none
  }

  plan
}

// Does the action to both the desk and the model, and returns the screen.
fn Trial.perform(edit self, action: Action) -> Text {
  screen = @desk.press(@keys_for(action))
  match action {
    :switch_view => @model.mode = if @model.mode is :step_free { :with_stairs } else { :step_free }
    :switch_counting => {
      @model.counting = if @model.counting is :both_ways { :to_the_bus } else { :both_ways }
    }
    :change_limit(is_longer) => @model.limit = max(@model.limit + if is_longer { 1 } else { -1 }, 1)
    :undo => if @earlier.pop() is some(plan) { @model.plan = plan }
    else => if @edited(action) is some(plan) { @earlier.push(replace(edit @model.plan, plan)) }
  }

  screen
}

fn Trial.check(edit self, action: Action) {
  before = @desk.app.survey
  screen = @perform(action)
  after = @desk.app.survey
  expect after.plan == @model.plan
  expect_walks(after.value, @model)
  expect_side_panel(screen, @model, @desk.app.cursor)
  if action is :add(_) | :draw(_, _, _) | :accept(_) { expect_no_longer(before.value, after.value) }
}

test "on any small town, what's shown, suggested and saved follows the planner's actions" (
  small: SmallTown,
  starts_both_ways: Bool,
  actions: [Action; 12],
) {
  run_as_written()  // Failed saves are storage.tests' job.
  var trial = Trial.new(small)
  if starts_both_ways { _ = trial.perform(:switch_counting) }
  for action in actions { trial.check(action) }

  expect_suggestions(trial.desk.press("g"), trial.model)
  trial.desk.press("{escape}sa\rc")
  some(:comparison(shown)) = trial.desk.app.dialog else panic("c opens the comparison")
  expect_comparison(shown, trial.model)
  expect Fs.files["map/proposals/a/comparison.txt"] == shown
  sheet = Fs.files["map/proposals/a/comparison.csv"].utf8_lossy()
  for counting in Counting.all {
    model = Model { ..trial.model, counting }
    expect_sheet_adds_up(sheet, "today", model.today())
    expect_sheet_adds_up(sheet, "proposed", model)
  }

  trial.desk.press("{escape}ro\r")
  expect trial.desk.app.survey.plan == trial.model.plan
}

// Random actions seldom draw twice between the same corners.
test "on any small town, redrawing a crossing and undoing it follow the model" (
  small: SmallTown,
  from: SmallCorner,
  to: SmallCorner,
  is_stairs: Bool,
  is_reversed: Bool,
  between: [Action; 2],
) {
  var trial = Trial.new(small)
  trial.check(:draw(from, to, is_stairs))
  for action in between { trial.check(action) }

  (start, end) = if is_reversed { (to, from) } else { (from, to) }
  trial.check(:draw(start, end, not is_stairs))
  trial.check(:undo)
}
