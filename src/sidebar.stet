// The numbers beside the map.
import extra/term_ui as ui
import extra/tui { Style }
import ./app { App }
import ./palette { change_color, change_symbol }
import ./reach { Change }
import ./survey { Survey }
import ./town { Stop }
import ./trips { Trips }
import ./walks { Walk }
import ./wording

const width = 28

// It's one box, since a box for each part would leave too few rows for the stops.
pub fn show(app: App) {
  ui.panel("{app.survey.mode.title}, {app.survey.limit} min", width: :fixed(width), () => {
    totals(app.survey.value)
    corner(app)
    stops(app)
  })
}

fn heading(title: Str) {
  ui.row(gap: 1, () => {
    ui.label(title, Style { bold: true })
    ui.column(width: :fill, () => ui.separator())
  })
}

fn line(name: Str, value: Str, style: Style = Style {}) {
  ui.row(gap: 1, () => {
    ui.label(name, style, width: :fill)
    ui.label(value, style, width: :fixed(value.char_count()))
  })
}

fn change_line(change: Change, name: Str, count: Int) {
  line("{change_symbol(change)} {name}", wording.signed(count), Style {
    color: change_color(change),
  })
}

fn totals(survey: Survey) {
  line("Today", wording.share(survey.tally_today))
  line("Proposal", wording.share(survey.tally), Style { bold: true })
  change_line(:gains, "Gain", survey.comparison.gain)
  change_line(:loses, "Lose", -survey.comparison.lose)
  if survey.counting is :both_ways {
    line("Too far home", survey.tally.too_far_home.with_commas())
  }

  line("No path to a stop", survey.tally.cut_off.with_commas())
}

fn walk_line(when: Str, walk: Walk?, stops: [Stop]) {
  found = walk else return ui.label("{when.pad_end(8)} no path")
  ui.label("{when.pad_end(8)} {wording.walking_time(found).pad_start(5)} {stops[found.stop].name}")
}

fn trip_lines(when: Str, trips: Trips, cursor: Size, stops: [Stop]) {
  walk_line(when, trips.to_bus.from[cursor], stops)
  if trips.homeward is not none { walk_line("  home", trips.walk_home(cursor), stops) }
}

fn corner(app: App) {
  here = app.town.corners[app.cursor]
  residents = app.town.homes.sum(home => if home.corner == app.cursor { home.residents } else { 0 })
  change = app.survey.change_at(app.cursor)
  standing: Text = if app.survey.is_marked_too_far_home(app.cursor) {
    "{palette.too_far_home_symbol} too far home"
  } else {
    change.title
  }

  heading("{here.id}, at {wording.metres(here.elevation)}")

  // Without colors, nothing else shows where the route goes.
  bus = if app.town.route.has(app.cursor) { "(bus)" } else { "" }
  line(app.town.street_names[app.cursor].join(" / "), bus)
  line(residents.with_noun("person", "people"), standing, Style { color: change_color(change) })

  trip_lines("Today", app.survey.trips_today, app.cursor, app.town.stops)
  trip_lines("Proposal", app.survey.trips, app.cursor, app.survey.plan.stops)
}

// The list scrolls to the stop that the cursor's corner walks to.
fn stops(app: App) {
  listed = app.survey.plan.stops[..]
  current = app.survey.trips.to_bus.from[app.cursor]?.stop
  heading("Stops")
  ui.with_size((_, rows) => {
    first = max((current else 0) + 1 - rows, 0)
    for number in first..min(first + rows, listed.size) {
      style = Style { color: if current == number { palette.amber } else { :usual } }
      line(
        "{number + 1} {listed[number].name}",
        app.survey.tally.at_stop[number].with_commas(),
        style,
      )
    }
  })
}
