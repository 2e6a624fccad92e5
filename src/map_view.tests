import unicode
import unix { FakeProcess }
import ./camera { Zoom }
import ./desks { Desk, add_row, disk_with_sample, right, sample_after, sample_desk, screen_after }
import ./plan { Plan }
import ./town { Town }
import ./towns { SmallCorner, SmallTown, small_size, stops_at }

with Fs, Disk, FileInfo, FileControl = disk_with_sample(), Process = FakeProcess.new()

fn App.go_to(edit self, corner: Size) {
  @typed = @town.corners[corner].id
  @search()
}

// The map as it is on an 80 by 24 terminal.
fn picture(app: App) -> Frame {
  var frame = Frame.new((52, 21))
  draw(edit frame, app)
  frame
}

// Each cell's symbol and style.
fn cells(app: App) -> List<(Char, Style)> {
  picture(app).runs().flat_map(runs => {
    var row = runs.flat_map(run => run.text.char_list().map(symbol => (symbol, run.style)))
    row.grow_to(52, (' ', Style {}))
    row
  })
}

// ## The scale

test "zooming halves the scale, and keeps the cursor in sight" {
  expect screen_after("").contains("┤ 162 m") and screen_after("+").contains("┤ 81 m")
  expect screen_after("+".repeat(40)).contains("[1]")
  expect screen_after("+--") == screen_after("")
}

test "the scale doesn't hide a home in the southwest" {
  var desk = Desk.new(SmallTown { ways: [], homes: [(0, 1)], stops: [0] }.build())
  expect desk.press("x++").contains("[▼]")
}

test "the cursor's home can be seen, wherever it is and at any zoom" (
  corner: SmallCorner,
  zoom: Zoom,
  extra_columns: u8,
) {
  var desk = Desk.new(SmallTown { ways: [], homes: [(corner, 1)], stops: [corner] }.build())
  desk.session.resize((80 + Int(extra_columns), 24))
  desk.app.change_zoom(zoom)
  expect desk.press("x").contains("[▼]")
}

// ## Homes

test "the map shows who's within reach, and crosses out stairs in the step-free view" {
  expect screen_after("").contains(each("●", "○", "≡"))
  expect screen_after("f").contains("×") and not screen_after("f").contains("≡")
}

// The legend and the side panel always have these symbols, so this looks only at the map's top row:
// the hilltop, the west rim and the east rim.
test "each home on the map has the symbol of its own change" {
  expect screen_after("").contains("●≡≡[1] ○")
  expect screen_after("f").contains("○××[1] ○")
  expect screen_after("x").contains("▼≡≡[▼] ○")
  expect screen_after("b{right}\r").contains("●≡≡≡1#[▲]")
}

test "a home that's too far home has its own symbol, which the legend gives" {
  expect screen_after("w[[")
    .contains(each("◐≡≡[1] ○", "● in reach ○ out ◐ too far home ▲ gains ▼ loses ╭"))
  expect not screen_after("[[").contains("◐")
}

test "a home that loses the bus is marked so, and still counts as too far home" {
  expect screen_after("w]]]]]./hilltop\r").contains(each("[▼]", "Too far home 7", "loses the bus"))
}

test "a corner whose slower walk is to the bus has the usual symbols" {
  expect sample_after("w/I3\r").contains(each("[●]", "people within reach"))
  expect sample_after("w/H3\r").contains(each("[○]", "people out of reach"))
}

test "a candidate doesn't hide a home that's too far home" {
  expect sample_after("w/K6\r").contains(each("[◇◐]", "102 people ◐ too far home"))
  expect sample_after("w").contains("◇◐")
}

test "a candidate's mark hides a home that loses the bus" {
  expect sample_after("/J1\rx/F1\rx/H1\r").contains(each("[◇]", "62 people loses the bus"))
}

// ## Colors

test "v goes round the map's colorings, each with its legend" {
  expect screen_after("").contains("▲ gains") and screen_after("vvv") == screen_after("")
  expect screen_after("v").contains("■ ≤2.5 ■ ≤5 ■ ≤7.5 ■ ≤10 ■ more ■ no path")
  expect screen_after("vv").contains("0 m ■■■■■ 20 m")
}

// The colors of the symbols on the map's top row, for the hilltop and then the east rim.
fn home_colors_after(keys: Str) -> List<Color> {
  var desk = Desk.new()
  desk.press(keys)
  picture(desk.app)
    .runs()[0]
    .filter(run => ["●", "○", "◐", "▲", "▼"].any(symbol => run.text.contains(symbol)))
    .map(run => run.style.color)
}

test "each home has the color that the legend gives it" {
  expect home_colors_after("") == [palette.blue, palette.gray]
  expect home_colors_after("b{right}\r") == [palette.blue, palette.green]
  expect home_colors_after("x")[0] == palette.red
  expect home_colors_after("v") == [palette.bands[0], palette.bands[4]]
  expect home_colors_after("v[[[[") == [palette.bands[3], palette.bands[4]]
  expect home_colors_after("vf") == [palette.gray, palette.bands[4]]
  expect home_colors_after("vv") == [palette.bands[4], palette.bands[0]]
}

test "counting both ways, the colors go by the slower walk" {
  expect home_colors_after("[[")[0] == palette.blue and home_colors_after("[[w")[0] == palette.gray
  expect home_colors_after("wv") == [palette.bands[1], palette.bands[4]]
}

// ## The two walks

// What the map draws in this color, above its caption.
fn Desk.drawn_in(self, color: Color) -> Text {
  picture(@app)
    .runs()[..20]
    .flat_map(runs => runs.filter(run => run.style.color == color))
    .map(run => run.text)
    .join("")
}

// Corner 3 is 65 seconds down to corner 0, and 120 back up. Corner 4 is 80 seconds either way.
test "the way home is drawn apart from the walk to the bus, only where they differ" {
  var town =
    SmallTown { ways: [(3, 0, :street), (3, 4, :street)], homes: [(3, 1)], stops: [0, 4] }.build()
  town.ways[1].length = 100_00
  var desk = Desk.new(town)
  desk.press("/3\r")
  to_bus = desk.drawn_in(palette.pink)
  expect to_bus.char_count() > "[]".size and desk.drawn_in(palette.teal) == ""
  expect desk.press("w").contains("++++2")
  expect desk.drawn_in(palette.pink) == to_bus and desk.drawn_in(palette.teal).starts_with("++++")
  desk.press("/4\rx/3\r")
  expect desk.drawn_in(palette.pink) == to_bus and desk.drawn_in(palette.teal) == ""
}

// ## The stops' numbers

test "where stops share a corner, the map shows the number of the one that x removes" {
  add_row("stops", "Mercado sur,F4")
  var desk = sample_desk()
  expect desk.press("\t").contains("[2]")
  screen = desk.press("x")
  expect screen.contains("Removed Mercado.") and screen.contains("[5]")
  expect screen.contains("5 Mercado sur 760")
}

test "the cursor's brackets hold its own stop's number, however close another is" {
  add_row("corners", "Z1,474571,2139299,2340.2")
  add_row("stops", "Otra,Z1")
  var desk = sample_desk()
  expect desk.press("/F4\r").contains("[2]") and desk.press("/Z1\r").contains("[6]")
}

test "at a corner with no stop, the cursor's brackets don't hold another corner's number" {
  add_row("corners", "Z1,474571,2139299,2340.2")
  screen = sample_after("/Z1\rx")
  expect screen.contains("There's no stop here.") and not screen.contains("[2]")
}

// The numbers on the map, above its caption.
fn numbers_in(text: Str) -> Set<Int> {
  above_caption = text.cut_text("├").0
  Set.of(
    unicode.split_where(above_caption, c => not c.is_digit()).filter_map(word => word.to_int())
  )
}

// Each run is some stops on one corner, so that numbers have up to three digits.
type Runs = List<(SmallCorner, u8)> where it.size <= 3

fn town_with(runs: Runs, most_per_run: Size) -> Town {
  corners = runs.flat_map(((corner, count)) => List.filled(1 + count % most_per_run, corner))
  Town { ..SmallTown { ways: [], homes: [], stops: [] }.build(), stops: stops_at(corners) }
}

test "each corner that has stops shows the number of its first, and no other" (
  runs: Runs,
  cursor: SmallCorner,
) {
  town = town_with(runs, most_per_run: 30)
  var app = App.new(town)
  app.go_to(cursor)
  firsts = town.stops.filter_map(stop => town.stops.find_where(each => each.corner == stop.corner))
  expect numbers_in(picture(app).text()) == Set.of(firsts.map(at => at + 1))
}

test "however close the stops are, the cursor's brackets hold just its own stop's number" (
  runs: Runs,
  offsets: [(u8, u8); 4],
  zoom: Zoom,
) {
  // Corners 0 and 2 keep the map wide, and the others huddle within a few cells of its east edge.
  var town = town_with(runs, most_per_run: 256)
  for at, corner in [1, 3, 4, 5] {
    town.corners[corner].at.x = 150_00 - offsets[at].0 % 6 * 2_00
    town.corners[corner].at.y = offsets[at].1 % 3 * 3_00
  }

  var app = App.new(town)
  app.change_zoom(each(0, zoom))
  for corner in 0..small_size {
    app.go_to(corner)
    text = picture(app).text()
    (inside, closed) = (text.cut('[').1 else "").cut(']')
    own = town.stops.find_where(stop => stop.corner == corner)
    expect closed is not none
    expect inside == (own.map(at => "{at + 1}") else " ")
  }
}

// ## Stairs in the step-free view

test "stairs beside a street don't make a step-free walk look blocked" {
  var plain = sample_desk()
  is_proposed = each(false, true)
  if not is_proposed { add_row("streets", "E4,F4,stairs,") }
  var desk = sample_desk()
  if is_proposed { expect desk.press("/E4\rt/F4\r\r").contains("Added stairs") }

  plain.press("f/E4\r++")
  expect desk.press("f/E4\r++").contains("Proposal 1:20 Mercado")
  expect cells(desk.app) == cells(plain.app)
  plain.press("/E5\r")
  desk.press("/E5\r")
  expect cells(desk.app) == cells(plain.app)
  expect desk.press("f").count("≡") > plain.press("f").count("≡") + 10
}

test "stairs that are still being drawn are crossed out, even over the walk" {
  var desk = sample_desk()
  crossed_out = desk.press("f/E4\r++").count("×")
  expect desk.press("/F4\rt/E4\r").count("×") > crossed_out + 10
}

data Drawn { from: SmallCorner, to: SmallCorner, kind: Kind, is_proposed: Bool }

fn Drawn.has_ends(self, one: Size, other: Size) -> Bool {
  (@from == one and @to == other) or (@from == other and @to == one)
}

// The step-free view of a small town with one stop, at corner 0.
data StepFree { cursor: SmallCorner, zoom: u8, is_both_ways: Bool }

fn StepFree.app(self, drawn: [Drawn]) -> App {
  var town = SmallTown { ways: [], homes: [], stops: [0] }.build(), plan = Plan.today(town)
  for each in drawn {
    way = Way.straight(town.corners, each.from, each.to, each.kind)
    if each.is_proposed { plan.crossings.push(way) } else { town.ways.push(way) }
  }

  var app = App.new(town)
  app.open("drawn", plan)
  app.toggle_step_free()
  if @is_both_ways { app.toggle_counting() }
  app.change_zoom(@zoom % 4)
  app.go_to(@cursor)
  app
}

test "in the step-free view, × marks the stairs, but never the walk or what's beside them" (
  generated: [Drawn; 10],
  view: StepFree,
) {
  drawn = generated.filter(each => each.from != each.to)
  usable = drawn.filter(each => each.kind is not :stairs)
  lone_stairs = drawn.filter(each => not usable.any(other => other.has_ends(each.from, each.to)))
  app = view.app(drawn)
  shown = cells(app)
  expect shown == cells(view.app(drawn.filter(each => usable.has(each) or lone_stairs.has(each))))

  trips = app.survey.trips
  steps = trips.to_bus.path(view.cursor) + trips.path_home(view.cursor)

  // These are put on today's map, since a proposal's crossing is amber even where it's walked.
  walked = usable
    .filter(each => steps.any(step => step.kind == each.kind and each.has_ends(step.from, step.to)))
    .map(each => Drawn { ..each, is_proposed: false })
  (walk_alone, stairs_alone) = (cells(view.app(walked)), cells(view.app(lone_stairs)))
  for at, without_stairs in cells(view.app(usable)) {
    if [palette.pink, palette.teal].has(walk_alone[at].1.color) {
      expect shown[at] == without_stairs
    }

    if without_stairs.0 == ' ' { expect shown[at] == stairs_alone[at] }
  }
}
