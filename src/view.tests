import unix { FakeProcess }
import ./camera { Zoom }
import ./desks {
  Desk, add_row, disk_with_sample, down, escape, right, sample_after, sample_desk, screen_after,
}
import ./towns { SmallCorner, SmallTown }

with Fs, Disk, FileInfo, FileControl = disk_with_sample(), Process = FakeProcess.new()

test "the screen starts with today's reach" {
  screen = screen_after("")
  expect screen.contains(each("With stairs, 5 min", "Today 107 72%", "Proposal 107 72%"))
}

test "f switches both today and the proposal to the step-free view, and back" {
  screen = screen_after("f")
  expect screen.contains(each("Step-free", "Today 100", "Proposal 100", "No path to a stop 7"))
  expect screen_after("ff") == screen_after("")
}

test "the limit changes by a minute, and stops at one" {
  expect screen_after("]".repeat(12)).contains("Today 147 100%")
  expect screen_after("[".repeat(9)).contains(each(", 1 min", "Today 100"))
}

test "the map shows who's within reach, and crosses out stairs in the step-free view" {
  expect screen_after("").contains(each("●", "○", "≡"))
  expect screen_after("f").contains("×") and not screen_after("f").contains("≡")
}

// The legend and the side panel always have these symbols, so this looks only at the map's top row:
// the hilltop, the west rim and the east rim.
test "each home on the map has the symbol of its own change" {
  expect screen_after("").contains("●≡≡[1] ○")
  expect screen_after("f").contains("○××[1] ○")
  expect screen_after("x").contains("▼≡≡[▼] ○")
  expect screen_after("b{right}\r").contains("●≡≡≡1#[▲]")
}

test "a screen of any size can be drawn" (columns: u8, rows: u8) {
  var desk = Desk.new()
  desk.session.resize((Int(columns), Int(rows) / 4))
  desk.press("")
}

test "a search moves the cursor, and its letters aren't taken as commands" {
  expect screen_after("/east_foot\r") == screen_after("{right}{down}")
  expect screen_after("/f{escape}") == screen_after("")
}

test "a blank search leaves the cursor where it is" {
  expect screen_after("/{each("", "  ")}\r") == screen_after("")
}

test "a notice lasts until the next key" {
  expect screen_after("/Reforma\r").contains("No corner or street is called Reforma.")
  expect not screen_after("/Reforma\r+").contains("Reforma")
}

test "zooming halves the scale, and keeps the cursor in sight" {
  expect screen_after("").contains("┤ 162 m") and screen_after("+").contains("┤ 81 m")
  expect screen_after("+".repeat(40)).contains("[1]")
  expect screen_after("+--") == screen_after("")
}

test "the scale doesn't hide a home in the southwest" {
  var desk = Desk.new(SmallTown { ways: [], homes: [(0, 1)], stops: [0] }.build())
  expect desk.press("x++").contains("[▼]")
}

test "the cursor's home can be seen, wherever it is and at any zoom" (
  corner: SmallCorner,
  zoom: Zoom,
  extra_columns: u8,
) {
  var desk = Desk.new(SmallTown { ways: [], homes: [(corner, 1)], stops: [corner] }.build())
  desk.session.resize((80 + Int(extra_columns), 24))
  desk.app.change_zoom(zoom)
  expect desk.press("x").contains("[▼]")
}

test "a long notice is shown to its end" {
  _ = screen_after("s{"puente-".repeat(9)}\r")
  Fs.files["map/proposals/{"puente-".repeat(9)}/stops.csv"] = [0xf1]
  expect screen_after("o\r").contains("it isn't UTF-8 text")
}

test "v goes round the map's colorings, each with its legend" {
  expect screen_after("").contains("▲ gains") and screen_after("vvv") == screen_after("")
  expect screen_after("v").contains("■ ≤2.5 ■ ≤5 ■ ≤7.5 ■ ≤10 ■ more ■ no path")
  expect screen_after("vv").contains("0 m ■■■■■ 20 m")
}

// The colors of the symbols on the map's top row, for the hilltop and then the east rim.
fn home_colors_after(keys: Str) -> List<tui.Color> {
  var desk = Desk.new(), frame = tui.Frame.new((52, 21))
  desk.press(keys)
  map_view.draw(edit frame, desk.app)
  frame.runs()[0]
    .filter(run => ["●", "○", "◐", "▲", "▼"].any(symbol => run.text.contains(symbol)))
    .map(run => run.style.color)
}

test "each home has the color that the legend gives it" {
  expect home_colors_after("") == [palette.blue, palette.gray]
  expect home_colors_after("b{right}\r") == [palette.blue, palette.green]
  expect home_colors_after("x")[0] == palette.red
  expect home_colors_after("v") == [palette.bands[0], palette.bands[4]]
  expect home_colors_after("v[[[[") == [palette.bands[3], palette.bands[4]]
  expect home_colors_after("vf") == [palette.gray, palette.bands[4]]
  expect home_colors_after("vv") == [palette.bands[4], palette.bands[0]]
}

test "counting both ways, the colors go by the slower walk" {
  expect home_colors_after("[[")[0] == palette.blue and home_colors_after("[[w")[0] == palette.gray
  expect home_colors_after("wv") == [palette.bands[1], palette.bands[4]]
}

test "a home that's too far home has its own symbol, which the legend gives" {
  expect screen_after("w[[")
    .contains(each("◐≡≡[1] ○", "● in reach ○ out ◐ too far home ▲ gains ▼ loses ╭"))
  expect not screen_after("[[").contains("◐")
}

test "a home that loses the bus is marked so, and still counts as too far home" {
  expect screen_after("w]]]]]./hilltop\r").contains(each("[▼]", "Too far home 7", "loses the bus"))
}

test "a candidate doesn't hide a home that's too far home" {
  expect sample_after("w/K6\r").contains(each("[◇◐]", "102 people ◐ too far home"))
  expect sample_after("w").contains("◇◐")
}

test "a corner whose slower walk is to the bus has the usual symbols" {
  expect sample_after("w/I3\r").contains(each("[●]", "people within reach"))
  expect sample_after("w/H3\r").contains(each("[○]", "people out of reach"))
}

// What the map draws in this color, above its caption.
fn Desk.drawn_in(self, color: tui.Color) -> Text {
  var frame = tui.Frame.new((52, 21))
  map_view.draw(edit frame, @app)
  frame.runs()[..20]
    .flat_map(runs => runs.filter(run => run.style.color == color))
    .map(run => run.text)
    .join("")
}

// Corner 3 is 65 seconds down to corner 0, and 120 back up. Corner 4 is 80 seconds either way.
test "the way home is drawn apart from the walk to the bus, only where they differ" {
  var town =
    SmallTown { ways: [(3, 0, :street), (3, 4, :street)], homes: [(3, 1)], stops: [0, 4] }.build()
  town.ways[1].length = 100_00
  var desk = Desk.new(town)
  desk.press("/3\r")
  to_bus = desk.drawn_in(palette.pink)
  expect to_bus.char_count() > "[]".size and desk.drawn_in(palette.teal) == ""
  expect desk.press("w").contains("++++2")
  expect desk.drawn_in(palette.pink) == to_bus and desk.drawn_in(palette.teal).starts_with("++++")
  desk.press("/4\rx/3\r")
  expect desk.drawn_in(palette.pink) == to_bus and desk.drawn_in(palette.teal) == ""
}

test "all of the help fits on a small terminal" {
  expect screen_after("?")
    .contains(each("erase a crossing that ends here", "from home to the bus.", "of the two walks."))
}

test "a no-break space is dropped from what's typed" {
  expect screen_after("/east_foot\u{a0}\r") == screen_after("/east_foot\r")
  expect screen_after("sa\rsa\u{a0}\r").contains("there's already a proposal called a")
}

test "where stops share a corner, the map shows the number of the one that x removes" {
  add_row("stops", "Mercado sur,F4")
  var desk = sample_desk()
  expect desk.press("\t").contains("[2]")
  screen = desk.press("x")
  expect screen.contains("Removed Mercado.") and screen.contains("[5]")
  expect screen.contains("5 Mercado sur 760")
}

test "the cursor's brackets hold its own stop's number, however close another is" {
  add_row("corners", "Z1,474571,2139299,2340.2")
  add_row("stops", "Otra,Z1")
  var desk = sample_desk()
  expect desk.press("/F4\r").contains("[2]") and desk.press("/Z1\r").contains("[6]")
}

test "at a corner with no stop, the cursor's brackets don't hold another corner's number" {
  add_row("corners", "Z1,474571,2139299,2340.2")
  screen = sample_after("/Z1\rx")
  expect screen.contains("There's no stop here.") and not screen.contains("[2]")
}

// The map's symbols and colors.
fn Desk.map(self) -> List<List<tui.Run>> {
  var frame = tui.Frame.new((52, 21))
  map_view.draw(edit frame, @app)
  frame.runs()
}

test "stairs beside a street don't make a step-free walk look blocked" {
  var plain = sample_desk()
  is_proposed = each(false, true)
  if not is_proposed { add_row("streets", "E4,F4,stairs,") }
  var desk = sample_desk()
  if is_proposed { expect desk.press("/E4\rt/F4\r\r").contains("Added stairs") }

  plain.press("f/E4\r++")
  expect desk.press("f/E4\r++").contains("Proposal 1:20 Mercado") and desk.map() == plain.map()
  plain.press("/E5\r")
  desk.press("/E5\r")
  expect desk.map() == plain.map()
  expect desk.press("f").count("≡") > plain.press("f").count("≡") + 10
}

test "stairs that are still being drawn are crossed out, even over the walk" {
  var desk = sample_desk()
  crossed_out = desk.press("f/E4\r++").count("×")
  expect desk.press("/F4\rt/E4\r").count("×") > crossed_out + 10
}
