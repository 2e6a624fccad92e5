// A Session runs the view with no terminal.
import system { FakeDisk }
import unix { FakeProcess }
import ./town { Stop, Town }
import ./towns { east_foot, east_rim, hilltop, ravine_town, stops_at, west_foot, west_rim }

with Fs, Disk, FileInfo, FileControl = FakeDisk.new(), Process = FakeProcess.new()

const down = "\x1b[B"
const right = "\x1b[C"
const left = "\x1b[D"
const escape = "\x1b"

type Desk { app: App, session: ui.Session }

fn Desk.new(take town: Town = ravine_town()) -> Desk {
  Desk { app: App.new(town), session: ui.Session.new((80, 24)) }
}

// Types the keys, and returns the screen's words with one space between them.
fn Desk.press(edit self, keys: Str) -> ignorable Text {
  @session.send_keys(keys, uses_alt: false)
  frame =
    @session.render((edit provider) => with ui.View = edit provider { show(edit @app, "map") })
  frame.text().words().list().join(" ")
}

fn screen_after(keys: Str) -> Text {
  var desk = Desk.new()
  desk.press(keys)
}

test "the screen starts with today's reach" {
  screen = screen_after("")
  expect screen.contains(each("With stairs, 5 min", "Today 107 72%", "Proposal 107 72%"))
}

test "f switches both today and the proposal to the step-free view, and back" {
  screen = screen_after("f")
  expect screen.contains(each("Step-free", "Today 100", "Proposal 100", "No path to a stop 7"))
  expect screen_after("ff") == screen_after("")
}

test "the limit changes by a minute, and stops at one" {
  expect screen_after("]".repeat(12)).contains("Today 147 100%")
  expect screen_after("[".repeat(9)).contains(each(", 1 min", "Today 100"))
}

test "the map shows who's within reach, and crosses out stairs in the step-free view" {
  expect screen_after("").contains(each("●", "○", "≡"))
  expect screen_after("f").contains("×") and not screen_after("f").contains("≡")
}

test "a screen of any size can be drawn" (columns: u8, rows: u8) {
  var desk = Desk.new()
  desk.session.resize((Int(columns), Int(rows) / 4))
  desk.press("")
}

test "the side panel describes the cursor's corner" {
  screen = screen_after(right)
  expect screen.contains(each("Orilla", "40 people out of reach", "Today 16:40 Mercado", "[○]"))
  expect screen_after("f{left}").contains(each("hilltop, at 20 m", "Proposal no path"))
}

test "a search moves the cursor, and its letters aren't taken as commands" {
  expect screen_after("/east_foot\r") == screen_after("{right}{down}")
  expect screen_after("/f{escape}") == screen_after("")
}

test "a notice lasts until the next key" {
  expect screen_after("/Reforma\r").contains("No corner or street is called Reforma.")
  expect not screen_after("/Reforma\r+").contains("Reforma")
}

test "zooming halves the scale, and keeps the cursor in sight" {
  expect screen_after("").contains("┤ 154 m") and screen_after("+").contains("┤ 77 m")
  expect screen_after("+".repeat(40)).contains("[1]")
  expect screen_after("+--") == screen_after("")
}

fn stops_after(keys: Str, take town: Town = ravine_town()) -> List<Size> {
  var desk = Desk.new(town)
  desk.press(keys)
  desk.app.survey.plan.stops.map(stop => stop.corner)
}

test "sliding a stop across the ravine shows who gains and who loses" {
  expect screen_after("...").contains(each("Today 107", "Proposal 40", "Gain +40", "Lose -107"))
}

test "a stop slides past other stops, and not past the route's ends" {
  expect stops_after("{down}a\t.") == [east_foot, west_foot]
  expect stops_after(",") == [west_rim] and stops_after(".....") == [east_rim]
}

test "a stop follows a route that passes a corner twice" {
  town = Town { ..ravine_town(), route: [west_rim, west_foot, east_foot, west_foot, east_rim] }
  expect stops_after("....", town) == [east_rim] and stops_after("....,,,,", town) == [west_rim]
}

test "another line's stop counts, but doesn't slide" {
  var desk = Desk.new(Town { ..ravine_town(), stops: stops_at([hilltop]) })
  expect desk.press(".").contains(each("This stop isn't on the route.", "Proposal 107"))
}

test "a stop is added only at a free corner of the route" {
  expect stops_after("{right}a") == [west_rim, east_rim]
  expect stops_after(each("a", "{left}a")) == [west_rim]
}

test "Tab gets past two stops on one corner" {
  town = Town { ..ravine_town(), stops: stops_at([west_rim, west_rim, east_rim]) }
  expect stops_after("\tx", town) == [west_rim, west_rim]
}

test "the last stop can be removed" {
  expect screen_after("x\t").contains(each("No path to a stop 147", "There are no stops."))
}

test "every change can be undone, even going back to today" {
  expect stops_after("..xuu") == [west_foot] and stops_after(".uuu") == [west_rim]
  expect stops_after("..r") == [west_rim] and stops_after("..ru") == [east_foot]
}

test "a footbridge counts once it's finished, in both views" {
  expect screen_after("b{right}").contains(each("to east_rim: 50 m, slope 0%", "Gain 0"))
  expect screen_after("b{right}\r{each("", "f")}").contains(each("Gain +40", "Proposal 0:40", "#"))
}

test "new stairs help nobody in the step-free view" {
  expect screen_after("t{right}\r").contains("Gain +40")
  expect screen_after("t{right}\rf").contains("Gain 0")
}

test "a crossing can be canceled, erased from either end, or undone" {
  ending = each("{escape}\r", "\re", "\r{left}e", "\ru")
  expect screen_after("b{right}{ending}").contains("Gain 0")
}

test "a crossing needs two ends, and isn't drawn twice" {
  expect screen_after("b\r").contains("Move to the other end first.")
  expect screen_after("b{right}\rb{left}\r").contains("already drawn")
}

test "the best marked candidate is suggested, and Enter adds it" {
  marks = "{down}m/east_rim\rm\t"
  expect screen_after(marks).contains("◇")
  expect screen_after("{marks}g").contains("New east_rim +40 40")
  expect stops_after("{marks}g\r") == [west_rim, east_rim]
  expect stops_after("{marks}g{down}\r") == [west_rim, west_foot]
}

test "Enter adds the candidate that was chosen, even if another is on its corner" {
  candidates = ["Norte", "Sur"].map(name => Stop { name, corner: east_rim })
  var desk = Desk.new(Town { ..ravine_town(), candidates })
  expect desk.press("g{down}\r").contains("Added Sur.")
}

test "nothing is suggested if no candidate would help the proposal" {
  expect screen_after(each("g", "mmg", "{left}mg")).contains("Mark some candidates first")
  expect screen_after("{right}mag").contains("No candidate would shorten anyone's walk.")
}

test "c compares both views with today" {
  expect screen_after("t{right}\rc").contains("Gain the bus +40 0")
  expect screen_after("c{escape}") == screen_after("")
}

test "a proposal is saved with its comparison" {
  expect screen_after("b{right}\rs Puente Peñón \r").contains("Saved in proposals/Puente Peñón,")
  expect Fs.files["map/proposals/Puente Peñón/comparison.txt"].contains("+40")
}

test "a name that's taken can be corrected" {
  var desk = Desk.new()
  expect desk.press(".sa\r.sa\r").contains("Can't save: there's already a proposal called a")
  expect desk.press("2\r").contains("Saved in proposals/a2")
}

fn quits(keys: Str) -> Bool {
  var desk = Desk.new()
  desk.press(keys)
  desk.session.has_quit()
}

test "q asks first if work would be lost" {
  expect quits("q") and quits(".uq") and quits(".qy") and quits(".qsa\rq")
  expect not quits(".qq") and not quits(".sb\r.q")
}

test "work that a full disk refused is still unsaved" {
  Fs.free_bytes = 0
  expect screen_after(".sa\r").contains("Can't save")
  expect not quits(".sa\r{escape}q")
}

test "a saved proposal can be opened in a later session" {
  expect screen_after("o").contains("No proposal has been saved yet.")
  _ = screen_after(".sa\r.sb\r")
  expect stops_after("o\r") == [west_foot] and stops_after("o{down}\r") == [east_foot]
  expect quits("o\rq") and stops_after("xo\ru").is_empty()
}

test "a proposal that no longer fits the map is refused" {
  _ = screen_after("sa\r")
  Fs.files["map/proposals/a/stops.csv"] = copy "corner\ngone\n".bytes
  expect screen_after("o\r").contains(`Can't open: stops.csv: line 2: there's no corner "gone"`)
}

test "v goes round the map's colorings, each with its legend" {
  expect screen_after("").contains("▲ gains") and screen_after("vvv") == screen_after("")
  expect screen_after("v").contains("■ ≤2.5 ■ ≤5 ■ ≤7.5 ■ ≤10 ■ more ■ no path")
  expect screen_after("vv").contains("0 m ■■■■■ 20 m")
}

test "all of the help fits on a small terminal" {
  expect screen_after("?")
    .contains(each("erase a crossing that ends here", "from home to the bus."))
}

test "whatever is pressed, everyone is counted once, and stops stay apart on the route" (
  choices: List<u8>,
) {
  var desk = Desk.new()
  desk.press("")
  for choice in choices.first_items(40) {
    events = desk.session.active_events()
    desk.session.send_event(events[choice % events.size])
    desk.press("")
    corners = desk.app.survey.plan.stops.map(stop => stop.corner)
    expect desk.app.survey.tally.everyone() == 147
    expect Set.of(corners).size == corners.size and not corners.has(hilltop)
  }
}

test "the side panel says whether the bus passes the cursor's corner" {
  expect screen_after(right).contains("Orilla (bus)") and not screen_after(left).contains("(bus)")
}
