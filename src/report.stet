// A proposal's comparison with today, as text to read and as a sheet to work on.
import csv
import unicode
import extra/tui { Run }
import ./plan { Plan }
import ./reach { Minutes }
import ./survey { Survey }
import ./town { Stop, Town }
import ./walks { Walk }
import ./wording

// In columns. The summary fits its box on an 80-column terminal, with counts of up to 8 digits.
const page_width = 74
const name_width = 40

// A comparison always has both views, so that a gain by stairs can't hide a loss without them.
pub type Report { town: read Town, plan: read Plan, views: [Survey; 2] }
  claim @views[0].mode is :with_stairs and @views[1].mode is :step_free
  claim @views[0].limit == @views[1].limit
  claim every view in @views { view.plan == @plan and view.is_of(@town) }

pub fn Report.new(town: Town, plan: Plan, limit: Minutes) -> Report {
  claim identical(result.town, town), result.plan == plan, result.views[0].limit == limit

  views = [
    Survey.new(town, plan, :with_stairs, limit, :to_the_bus),
    Survey.new(town, plan, :step_free, limit, :to_the_bus),
  ]
  Report { town, plan, views }
}

fn Report.row(self, title: Str, cell: fn(Survey) -> Text) -> List<Text> {
  [title, cell(@views[0]), cell(@views[1])]
}

fn Report.total_rows(self) -> List<List<Text>> {
  [
    @row("Residents within {@views[0].limit} min", view => view.mode.title),
    @row("  Today", view => wording.share(view.tally_today)),
    @row("  Proposal", view => wording.share(view.tally)),
    @row("  Gain the bus", view => wording.signed(view.comparison.gain)),
    @row("  Lose the bus", view => wording.signed(-view.comparison.lose)),
    [],
    ["Of all {@views[0].tally.everyone().with_commas()} residents"],
    @row("  Walk less", view => view.comparison.shorter.with_commas()),
    @row("  Walk more", view => view.comparison.longer.with_commas()),
    @row("  No path today", view => view.tally_today.cut_off.with_commas()),
    @row("  No path in the proposal", view => view.tally.cut_off.with_commas()),
  ]
}

fn indented_lines(text: Str, columns: Int) -> List<Text> {
  var lines = List<Text>()
  for runs in tui.wrap([Run { text }], columns - 4) {
    indent = if lines.is_empty() { "  " } else { "    " }
    lines.push("{indent}{runs.map(run => run.text).join("").trim_end()}")
  }

  lines
}

fn Report.stop_rows(
  self,
  title: Str,
  stops: [Stop],
  count: fn(Survey, Size) -> Int,
) -> List<List<Text>> {
  var rows: List<List<Text>> = [[], [title]]
  for number, stop in stops {
    for at, line in indented_lines("{stop.name} ({@town.corners[stop.corner].id})", name_width) {
      rows.push(
        if at == 0 { @row(line, view => count(view, number).with_commas()) } else { [line] }
      )
    }
  }

  rows
}

pub fn Report.summary(self) -> Text {
  rows = @total_rows()
    + @stop_rows("Today's stops", @town.stops, (view, stop) => view.tally_today.at_stop[stop])
    + @stop_rows("Proposed stops", @plan.stops, (view, stop) => view.tally.at_stop[stop])
  var text = unicode.format_table(rows, [:left, :right, :right])
  if not @plan.crossings.is_empty() { text.add("\nProposed crossings\n") }
  for way in @plan.crossings {
    for line in indented_lines(wording.crossing(@town.corners, way), page_width) {
      text.add("{line}\n")
    }
  }

  text
}

fn walk_cells(walk: Walk?, stops: [Stop]) -> List<Text> {
  found = walk else return ["", ""]
  [stops[found.stop].name, "{wording.seconds(found)}"]
}

// Names can repeat, but only one stop on a corner gets any residents.
fn Report.stop_corner(self, walk: Walk?, stops: [Stop]) -> Text {
  found = walk else return ""
  @town.corners[stops[found.stop].corner].id
}

// A row for each corner of each block, in each view.
pub fn Report.homes_sheet(self) -> Text {
  var sheet = csv.Writer.for_people(',')
  headings = """
    view block corner residents stop_today seconds_today stop_proposed seconds_proposed change
    stop_corner_today stop_corner_proposed
    """
  sheet.write_row(headings.words().map(heading => "{heading}"))
  for view in @views {
    for home in @town.homes {
      corner = home.corner
      who: List<Text> = [view.mode.name, home.block, @town.corners[corner].id, "{home.residents}"]
      today = walk_cells(view.trips_today.to_bus.from[corner], @town.stops)
      proposed = walk_cells(view.trips.to_bus.from[corner], @plan.stops)
      stop_corners = [
        @stop_corner(view.trips_today.to_bus.from[corner], @town.stops),
        @stop_corner(view.trips.to_bus.from[corner], @plan.stops),
      ]
      sheet.write_row(who + today + proposed + [view.change_at(corner).name] + stop_corners)
    }
  }

  // Without this mark, Excel garbles accents.
  "\u{feff}{sheet.take_text()}"
}
