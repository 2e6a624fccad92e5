// A proposal's comparison with today, as text to read and as a sheet to work on.
import csv
import unicode
import extra/tui { Run }
import ./plan { Plan }
import ./reach { Minutes }
import ./survey { Survey }
import ./town { Home, Stop, Town }
import ./trips { Counting }
import ./walks { Walk }
import ./wording

// In columns. The summary fits its box on an 80-column terminal, with counts of up to 8 digits.
const page_width = 74
const name_width = 40

// A comparison always has both views, so that a gain by stairs can't hide a loss without them.
// It has both countings too, and so doesn't depend on which is on.
pub type Report { town: read Town, plan: read Plan, to_bus: Views, both_ways: Views }
  claim are_views_of(@to_bus, @town, @plan, :to_the_bus)
  claim are_views_of(@both_ways, @town, @plan, :both_ways)
  claim @to_bus[0].limit == @both_ways[0].limit

type Views = [Survey; 2]

spec fn are_views_of(views: Views, town: Town, plan: Plan, counting: Counting) -> Bool {
  views[0].mode is :with_stairs
    and views[1].mode is :step_free
    and views[0].limit == views[1].limit
    and every view in views {
      view.plan == plan and view.counting == counting and view.is_of(town)
    }
}

pub fn Report.new(town: Town, plan: Plan, limit: Minutes) -> Report {
  claim identical(result.town, town), result.plan == plan, result.to_bus[0].limit == limit

  with_stairs = Survey.new(town, plan, :with_stairs, limit, :both_ways)
  step_free = Survey.new(town, plan, :step_free, limit, :both_ways)
  to_bus = [with_stairs.to_the_bus(town), step_free.to_the_bus(town)]
  Report { town, plan, to_bus, both_ways: [with_stairs, step_free] }
}

fn row(views: Views, title: Str, cell: fn(Survey) -> Text) -> List<Text> {
  [title, cell(views[0]), cell(views[1])]
}

// The summary scrolls, so each part names its counting and its columns.
fn heading(views: Views, title: Str) -> List<Text> {
  row(views, "{title}, {views[0].counting.title}", view => view.mode.title)
}

fn reach_rows(views: Views) -> List<List<Text>> {
  [
    heading(views, "Residents within {views[0].limit} min"),
    row(views, "  Today", view => wording.share(view.tally_today)),
    row(views, "  Proposal", view => wording.share(view.tally)),
    row(views, "  Gain the bus", view => wording.signed(view.comparison.gain)),
    row(views, "  Lose the bus", view => wording.signed(-view.comparison.lose)),
    [],
    ["Of all {views[0].tally.everyone().with_commas()} residents, {views[0].counting.title}"],
    row(views, "  Walk less", view => view.comparison.shorter.with_commas()),
    row(views, "  Walk more", view => view.comparison.longer.with_commas()),
  ]
}

fn Report.total_rows(self) -> List<List<Text>> {
  no_path = [
    row(@to_bus, "  No path today", view => view.tally_today.cut_off.with_commas()),
    row(@to_bus, "  No path in the proposal", view => view.tally.cut_off.with_commas()),
    [],
  ]
  too_far_home = [
    row(@both_ways, "  Too far home today", view => view.tally_today.too_far_home.with_commas()),
    row(
      @both_ways,
      "  Too far home in the proposal",
      view => view.tally.too_far_home.with_commas(),
    ),
  ]
  reach_rows(@to_bus) + no_path + reach_rows(@both_ways) + too_far_home
}

fn indented_lines(text: Str, columns: Int) -> List<Text> {
  var lines = List<Text>()
  for runs in tui.wrap([Run { text }], columns - 4) {
    indent = if lines.is_empty() { "  " } else { "    " }
    lines.push("{indent}{runs.map(run => run.text).join("").trim_end()}")
  }

  lines
}

type Side = today | proposal
type Flow = boarding | getting_off

// The summary's lists of stops, in order.
table StopList     | title: Str                  | side: Side | counting: Counting | flow: Flow {
  today            | "Today's stops"             | :today     | :to_the_bus        | :boarding
  proposed         | "Proposed stops"            | :proposal  | :to_the_bus        | :boarding
  board_today      | "Board at today's stops"    | :today     | :both_ways         | :boarding
  get_off_today    | "Get off at today's stops"  | :today     | :both_ways         | :getting_off
  board_proposed   | "Board at proposed stops"   | :proposal  | :both_ways         | :boarding
  get_off_proposed | "Get off at proposed stops" | :proposal  | :both_ways         | :getting_off
}

fn StopList.count(self, view: Survey, stop: Size) -> Int {
  tally = if @side is :today { view.tally_today } else { view.tally }
  if @flow is :boarding { tally.at_stop[stop] } else { tally.off_at_stop[stop] }
}

fn Report.stop_rows(self, list: StopList) -> List<List<Text>> {
  views = if list.counting is :to_the_bus { @to_bus } else { @both_ways }
  stops = if list.side is :today { @town.stops } else { @plan.stops }
  var rows: List<List<Text>> = [[], heading(views, list.title)]
  for number, stop in stops {
    lines = indented_lines("{stop.name} ({@town.corners[stop.corner].id})", name_width)
    rows.push(row(views, lines[0], view => list.count(view, number).with_commas()))
    for line in lines[1..] { rows.push([line]) }
  }

  rows
}

pub fn Report.summary(self) -> Text {
  rows = @total_rows() + StopList.all.flat_map(list => @stop_rows(list))
  var text = unicode.format_table(rows, [:left, :right, :right])
  if not @plan.crossings.is_empty() { text.add("\nProposed crossings\n") }
  for way in @plan.crossings {
    for line in indented_lines(wording.crossing(@town.corners, way), page_width) {
      text.add("{line}\n")
    }
  }

  text
}

// The sheet's columns, in order. Each one's name is its heading.
type Column =
  | view
  | block
  | corner
  | residents
  | stop_today
  | seconds_today
  | stop_proposed
  | seconds_proposed
  | change
  | stop_corner_today
  | stop_corner_proposed
  | home_seconds_today
  | home_stop_corner_today
  | home_seconds_proposed
  | home_stop_corner_proposed
  | change_both_ways

// These three are blank where there's no walk.
fn seconds(walk: Walk?) -> Text {
  found = walk else return ""
  "{wording.seconds(found)}"
}

fn stop_name(walk: Walk?, stops: [Stop]) -> Text {
  found = walk else return ""
  stops[found.stop].name
}

// Names can repeat, but only one stop on a corner gets any residents.
fn Report.stop_corner(self, walk: Walk?, stops: [Stop]) -> Text {
  found = walk else return ""
  @town.corners[stops[found.stop].corner].id
}

// `view` is a position in `Views`.
fn Report.home_row(self, view: Size, home: Home) -> List<Text> {
  corner = home.corner
  to_bus = @to_bus[view]
  both_ways = @both_ways[view]
  (today, proposed) = (to_bus.trips_today.to_bus.from[corner], to_bus.trips.to_bus.from[corner])
  back_today = both_ways.trips_today.walk_home(corner)
  back_proposed = both_ways.trips.walk_home(corner)
  Column.all.map(column => match column {
    :view => "{to_bus.mode.name}"
    :block => home.block
    :corner => @town.corners[corner].id
    :residents => "{home.residents}"
    :stop_today => stop_name(today, @town.stops)
    :seconds_today => seconds(today)
    :stop_proposed => stop_name(proposed, @plan.stops)
    :seconds_proposed => seconds(proposed)
    :change => to_bus.change_at(corner).name
    :stop_corner_today => @stop_corner(today, @town.stops)
    :stop_corner_proposed => @stop_corner(proposed, @plan.stops)
    :home_seconds_today => seconds(back_today)
    :home_stop_corner_today => @stop_corner(back_today, @town.stops)
    :home_seconds_proposed => seconds(back_proposed)
    :home_stop_corner_proposed => @stop_corner(back_proposed, @plan.stops)
    :change_both_ways => both_ways.change_at(corner).name
  })
}

// A row for each corner of each block, in each view.
pub fn Report.homes_sheet(self) -> Text {
  var sheet = csv.Writer.for_people(',')
  sheet.write_row(Column.all.map(column => "{column.name}"))
  for view in 0..@to_bus.size {
    for home in @town.homes { sheet.write_row(@home_row(view, home)) }
  }

  // Without this mark, Excel garbles accents.
  "\u{feff}{sheet.take_text()}"
}
