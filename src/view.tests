import unix { FakeProcess }
import ./camera { Zoom }
import ./desks {
  Desk, add_row, disk_with_sample, down, escape, left, quits, right, sample_after, sample_bridge,
  sample_desk, saved, saved_part, screen_after, side_panel,
}
import ./town { Stop, Town }
import ./towns { SmallCorner, SmallTown, hilltop, ravine_town, slope_town, west_rim }

with Fs, Disk, FileInfo, FileControl = disk_with_sample(), Process = FakeProcess.new()

test "the screen starts with today's reach" {
  screen = screen_after("")
  expect screen.contains(each("With stairs, 5 min", "Today 107 72%", "Proposal 107 72%"))
}

test "f switches both today and the proposal to the step-free view, and back" {
  screen = screen_after("f")
  expect screen.contains(each("Step-free", "Today 100", "Proposal 100", "No path to a stop 7"))
  expect screen_after("ff") == screen_after("")
}

test "the limit changes by a minute, and stops at one" {
  expect screen_after("]".repeat(12)).contains("Today 147 100%")
  expect screen_after("[".repeat(9)).contains(each(", 1 min", "Today 100"))
}

test "the map shows who's within reach, and crosses out stairs in the step-free view" {
  expect screen_after("").contains(each("●", "○", "≡"))
  expect screen_after("f").contains("×") and not screen_after("f").contains("≡")
}

// The legend and the side panel always have these symbols, so this looks only at the map's top row:
// the hilltop, the west rim and the east rim.
test "each home on the map has the symbol of its own change" {
  expect screen_after("").contains("●≡≡[1] ○")
  expect screen_after("f").contains("○××[1] ○")
  expect screen_after("x").contains("▼≡≡[▼] ○")
  expect screen_after("b{right}\r").contains("●≡≡≡1#[▲]")
}

test "a screen of any size can be drawn" (columns: u8, rows: u8) {
  var desk = Desk.new()
  desk.session.resize((Int(columns), Int(rows) / 4))
  desk.press("")
}

test "the side panel describes the cursor's corner" {
  screen = screen_after(right)
  expect screen.contains(each("Orilla", "40 people out of reach", "Today 16:40 Mercado", "[○]"))
  expect screen_after("f{left}").contains(each("hilltop, at 20 m", "Proposal no path"))
}

test "a search moves the cursor, and its letters aren't taken as commands" {
  expect screen_after("/east_foot\r") == screen_after("{right}{down}")
  expect screen_after("/f{escape}") == screen_after("")
}

test "a blank search leaves the cursor where it is" {
  expect screen_after("/{each("", "  ")}\r") == screen_after("")
}

test "a notice lasts until the next key" {
  expect screen_after("/Reforma\r").contains("No corner or street is called Reforma.")
  expect not screen_after("/Reforma\r+").contains("Reforma")
}

test "zooming halves the scale, and keeps the cursor in sight" {
  expect screen_after("").contains("┤ 162 m") and screen_after("+").contains("┤ 81 m")
  expect screen_after("+".repeat(40)).contains("[1]")
  expect screen_after("+--") == screen_after("")
}

test "the scale doesn't hide a home in the southwest" {
  var desk = Desk.new(SmallTown { ways: [], homes: [(0, 1)], stops: [0] }.build())
  expect desk.press("x++").contains("[▼]")
}

test "the cursor's home can be seen, wherever it is and at any zoom" (
  corner: SmallCorner,
  zoom: Zoom,
  extra_columns: u8,
) {
  var desk = Desk.new(SmallTown { ways: [], homes: [(corner, 1)], stops: [corner] }.build())
  desk.session.resize((80 + Int(extra_columns), 24))
  desk.app.change_zoom(zoom)
  expect desk.press("x").contains("[▼]")
}

test "c compares both views with today" {
  expect screen_after("t{right}\rc").contains("Gain the bus +40 0")
  expect screen_after("c{escape}") == screen_after("")
}

test "a stop's long name doesn't push the comparison's numbers out of sight" {
  name = "Calzada Desierto de los Leones esquina Camino Real de Minas"
  var desk = Desk.new(Town { ..ravine_town(), stops: [Stop { name, corner: west_rim }] })
  expect desk.press("t{right}\rc").contains("Gain the bus +40 0")
}

type NameLength = Int where 1 <= it <= 100

test "however long a name or an id is, all of a notice and of the comparison can be read" (
  name_length: NameLength,
  id_length: NameLength,
  has_spaces: Bool,
) {
  var town = ravine_town()
  town.stops[0].name = (if has_spaces { "ñ " } else { "ñ" }).repeat(name_length).trim()
  town.corners[west_rim].id = "w".repeat(id_length)
  var desk = Desk.new(town)
  desk.session.resize((80, 130))
  screen = desk.press("b{right}\r")
  expect screen.replace(" ", "").contains(desk.app.notice.replace(" ", ""))

  page = desk.press("c")
  some(:comparison(summary)) = desk.app.dialog else panic("c opens the comparison")
  for line in summary.lines() { expect page.contains(line.words().list().join(" ")) }
  expect summary.count("ñ") == 6 * name_length  // There are six lists of stops.
}

test "the saved sheet tells apart two stops that have one name" {
  expect screen_after("...{left}asa\r").contains(each("1 Mercado 40", "2 Mercado 107"))
  sheet = Fs.files["map/proposals/a/comparison.csv"]
  expect sheet.contains("e,east_rim,40,Mercado,1000,Mercado,0,gains,west_rim,east_rim")
  expect sheet.contains("h,hilltop,7,Mercado,110,Mercado,110,stays_in,west_rim,west_rim")
}

test "a long notice is shown to its end" {
  _ = screen_after("s{"puente-".repeat(9)}\r")
  Fs.files["map/proposals/{"puente-".repeat(9)}/stops.csv"] = [0xf1]
  expect screen_after("o\r").contains("it isn't UTF-8 text")
}

test "v goes round the map's colorings, each with its legend" {
  expect screen_after("").contains("▲ gains") and screen_after("vvv") == screen_after("")
  expect screen_after("v").contains("■ ≤2.5 ■ ≤5 ■ ≤7.5 ■ ≤10 ■ more ■ no path")
  expect screen_after("vv").contains("0 m ■■■■■ 20 m")
}

// The colors of the symbols on the map's top row, for the hilltop and then the east rim.
fn home_colors_after(keys: Str) -> List<tui.Color> {
  var desk = Desk.new(), frame = tui.Frame.new((52, 21))
  desk.press(keys)
  map_view.draw(edit frame, desk.app)
  frame.runs()[0]
    .filter(run => ["●", "○", "◐", "▲", "▼"].any(symbol => run.text.contains(symbol)))
    .map(run => run.style.color)
}

test "each home has the color that the legend gives it" {
  expect home_colors_after("") == [palette.blue, palette.gray]
  expect home_colors_after("b{right}\r") == [palette.blue, palette.green]
  expect home_colors_after("x")[0] == palette.red
  expect home_colors_after("v") == [palette.bands[0], palette.bands[4]]
  expect home_colors_after("v[[[[") == [palette.bands[3], palette.bands[4]]
  expect home_colors_after("vf") == [palette.gray, palette.bands[4]]
  expect home_colors_after("vv") == [palette.bands[4], palette.bands[0]]
}

test "counting both ways, the colors go by the slower walk" {
  expect home_colors_after("[[")[0] == palette.blue and home_colors_after("[[w")[0] == palette.gray
  expect home_colors_after("wv") == [palette.bands[1], palette.bands[4]]
}

test "a home that's too far home has its own symbol, which the legend gives" {
  expect screen_after("w[[")
    .contains(each("◐≡≡[1] ○", "● in reach ○ out ◐ too far home ▲ gains ▼ loses ╭"))
  expect not screen_after("[[").contains("◐")
}

test "a home that loses the bus is marked so, and still counts as too far home" {
  expect screen_after("w]]]]]./hilltop\r").contains(each("[▼]", "Too far home 7", "loses the bus"))
}

test "w switches between counting to the bus and both ways, in either view" {
  expect sample_after("")
    .contains(each("Counting to the bus", "Today 4,178", "w ways ? help q quit"))
  expect sample_after("wfw") == sample_after("f") and sample_after("f").contains("Proposal 3,982")
}

test "counting both ways leaves out those who are too far home" {
  screen = sample_after("w")
  expect ["Counting both ways", "Today 3,296", "Proposal 3,296", "Too far home 882"].all(
    text => screen.contains(text)
  )
  expect sample_after("wf").contains(each("Today 3,193", "Proposal 3,193", "Too far home 789"))
}

test "counting both ways, the sample's stops fit on the screen, with room for another" {
  expect side_panel(sample_after("w"))
    .contains("1 La Capilla 436│2 Mercado 582│3 El Puente 395│4 Lechería 1,091│5 Secundaria 792")
  expect sample_after("wg\r").contains(each("1 La Capilla 436", "6 Mirador 467"))
}

test "the side panel shows both walks, each with its own stop" {
  (corner, walks) = each(
    ("K6", "2:45 Secundaria│home 5:02 Secundaria"),
    ("I3", "3:59 Lechería│home 3:36 Secundaria"),
    ("H3", "5:28 Lechería│home 4:41 Secundaria"),
  )
  expect side_panel(sample_after("w/{corner}\r")).contains("Today {walks}│Proposal {walks}")
}

test "a candidate doesn't hide a home that's too far home" {
  expect sample_after("w/K6\r").contains(each("[◇◐]", "102 people ◐ too far home"))
  expect sample_after("w").contains("◇◐")
}

test "a corner whose slower walk is to the bus has the usual symbols" {
  expect sample_after("w/I3\r").contains(each("[●]", "people within reach"))
  expect sample_after("w/H3\r").contains(each("[○]", "people out of reach"))
}

// What the map draws in this color, above its caption.
fn Desk.drawn_in(self, color: tui.Color) -> Text {
  var frame = tui.Frame.new((52, 21))
  map_view.draw(edit frame, @app)
  frame.runs()[..20]
    .flat_map(runs => runs.filter(run => run.style.color == color))
    .map(run => run.text)
    .join("")
}

// Corner 3 is 65 seconds down to corner 0, and 120 back up. Corner 4 is 80 seconds either way.
test "the way home is drawn apart from the walk to the bus, only where they differ" {
  var town =
    SmallTown { ways: [(3, 0, :street), (3, 4, :street)], homes: [(3, 1)], stops: [0, 4] }.build()
  town.ways[1].length = 100_00
  var desk = Desk.new(town)
  desk.press("/3\r")
  to_bus = desk.drawn_in(palette.pink)
  expect to_bus.char_count() > "[]".size and desk.drawn_in(palette.teal) == ""
  expect desk.press("w").contains("++++2")
  expect desk.drawn_in(palette.pink) == to_bus and desk.drawn_in(palette.teal).starts_with("++++")
  desk.press("/4\rx/3\r")
  expect desk.drawn_in(palette.pink) == to_bus and desk.drawn_in(palette.teal) == ""
}

test "a footbridge gains fewer residents both ways" {
  expect sample_after(sample_bridge).contains("Gain +665")
  expect sample_after("{sample_bridge}w")
    .contains(each("Today 3,296", "Proposal 3,809", "Gain +513", "Lose 0", "Too far home 1,034"))
}

test "sliding a stop uphill has winners and losers both ways" {
  expect sample_after("w/K4\r.")
    .contains(each("to K5", "Proposal 3,595", "Gain +409", "Lose -110", "Too far home 892"))
}

test "w isn't an edit, so undoing, going back to today and opening leave it alone" {
  screen = sample_after("sa\r{sample_bridge}w{each("u", "r", "o\r")}")
  expect screen.contains("Counting both ways") and screen.contains("Proposal 3,296")
  expect screen_after("wu").contains("There's nothing to undo.") and quits("wq")
}

test "like f, w works while a crossing is drawn, and not in a box" {
  expect screen_after("b{right}w\r") == screen_after("wb{right}\r")
  expect screen_after("{each("c", "?", "/", "s")}w{escape}") == screen_after("")
}

test "the comparison says who walks less and more by each counting" {
  _ = sample_after("w/K4\r.sa\r")
  expect saved_part("Of all 7,685 residents, both ways").contains(each("less 2,490", "more 1,042"))
  expect saved_part("Of all 7,685 residents, to the bus").contains(each("less 2,190", "more 384"))
}

test "the comparison has both countings, and where people board and get off" {
  _ = sample_after("/K8\rasa\r")
  for (heading, rows) in [
    ("Residents within 5 min, to the bus", "Today 4,178;Proposal 4,552"),
    ("Residents within 5 min, both ways", "Today 3,296;Proposal 4,020"),
    ("Of all 7,685 residents, both ways", "home today 882;home in the proposal 532"),
    ("Board at proposed stops", "Lechería (J1) 1,091;Secundaria (K4) 1,049;Mirador (K8) 467"),
    ("Get off at proposed stops", "Lechería (J1) 648;Secundaria (K4) 1,235;Mirador (K8) 724"),
  ] {
    for row in rows.split(';') { expect saved_part(heading).contains(row) }
  }
}

test "the saved sheet has the way home, and the change both ways" {
  _ = sample_after("/K8\rasa\r")
  sheet = saved("a", "comparison.csv")
  rows =
    sheet.lines().filter(row => row.starts_with("with_stairs") and row.split(',').get(2) == "K6")
  expect not rows.is_empty()
  for row in rows {
    expect row.ends_with("Secundaria,165,Secundaria,165,stays_in,K4,K4,302,K4,169,K8,gains")
  }
}

test "the comparison scrolls to its end on a small terminal" {
  expect sample_after("wg\rc{down.repeat(80)}").contains("Mirador (K8) 724")
}

test "the comparison is the same whichever counting is on" {
  expect sample_after("/K8\rasa\rwsb\r").contains("Counting both ways")
  file = each("comparison.txt", "comparison.csv")
  expect saved("a", file) == saved("b", file)
}

test "a way home of exactly the limit is within it" {
  var desk = Desk.new(slope_town(:street))
  expect desk.press("w").contains(each("Proposal 10 100%", "Too far home 0"))
  expect side_panel(desk.press(right)).contains("Proposal 2:30 Abajo│home 5:00 Abajo")
  expect desk.press("[").contains(each("Proposal 0 0%", "Too far home 10"))
}

test "those who have no path aren't too far home" {
  var desk = Desk.new(slope_town(:stairs))
  expect desk.press("wf").contains(each("No path to a stop 10", "Too far home 0"))
}

test "all of the help fits on a small terminal" {
  expect screen_after("?")
    .contains(each("erase a crossing that ends here", "from home to the bus.", "of the two walks."))
}

test "the side panel says whether the bus passes the cursor's corner" {
  expect screen_after(right).contains("Orilla (bus)") and not screen_after(left).contains("(bus)")
}

test "a no-break space is dropped from what's typed" {
  expect screen_after("/east_foot\u{a0}\r") == screen_after("/east_foot\r")
  expect screen_after("sa\rsa\u{a0}\r").contains("there's already a proposal called a")
}

test "where stops share a corner, the map shows the number of the one that x removes" {
  add_row("stops", "Mercado sur,F4")
  var desk = sample_desk()
  expect desk.press("\t").contains("[2]")
  screen = desk.press("x")
  expect screen.contains("Removed Mercado.") and screen.contains("[5]")
  expect screen.contains("5 Mercado sur 760")
}

test "the cursor's brackets hold its own stop's number, however close another is" {
  add_row("corners", "Z1,474571,2139299,2340.2")
  add_row("stops", "Otra,Z1")
  var desk = sample_desk()
  expect desk.press("/F4\r").contains("[2]") and desk.press("/Z1\r").contains("[6]")
}

test "at a corner with no stop, the cursor's brackets don't hold another corner's number" {
  add_row("corners", "Z1,474571,2139299,2340.2")
  screen = sample_after("/Z1\rx")
  expect screen.contains("There's no stop here.") and not screen.contains("[2]")
}

// The map's symbols and colors.
fn Desk.map(self) -> List<List<tui.Run>> {
  var frame = tui.Frame.new((52, 21))
  map_view.draw(edit frame, @app)
  frame.runs()
}

test "stairs beside a street don't make a step-free walk look blocked" {
  var plain = sample_desk()
  is_proposed = each(false, true)
  if not is_proposed { add_row("streets", "E4,F4,stairs,") }
  var desk = sample_desk()
  if is_proposed { expect desk.press("/E4\rt/F4\r\r").contains("Added stairs") }

  plain.press("f/E4\r++")
  expect desk.press("f/E4\r++").contains("Proposal 1:20 Mercado") and desk.map() == plain.map()
  plain.press("/E5\r")
  desk.press("/E5\r")
  expect desk.map() == plain.map()
  expect desk.press("f").count("≡") > plain.press("f").count("≡") + 10
}

test "stairs that are still being drawn are crossed out, even over the walk" {
  var desk = sample_desk()
  crossed_out = desk.press("f/E4\r++").count("×")
  expect desk.press("/F4\rt/E4\r").count("×") > crossed_out + 10
}
