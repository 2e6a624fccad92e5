// A planner's desk, which runs the view with no terminal. A file that uses it needs the same
// `with` line as this one, which gives each test a fresh disk with the sample in map/.
import system { FakeDisk }
import unix { FakeProcess }
import extra/term_ui as ui
import ./app { App }
import ./storage
import ./town { Town }
import ./towns { ravine_town }
import ./view

const sample = embed "../sample/"

pub fn disk_with_sample() -> FakeDisk {
  var disk = FakeDisk.new()
  for (name, bytes) in sample { disk.files["map/{name}"] = copy bytes }
  disk
}

with Fs, Disk, FileInfo, FileControl = disk_with_sample(), Process = FakeProcess.new()

pub const down = "\x1b[B"
pub const right = "\x1b[C"
pub const left = "\x1b[D"
pub const shift_right = "\x1b[1;2C"
pub const shift_tab = "\x1b[Z"
pub const escape = "\x1b"

// These keys draw a footbridge across the sample's ravine.
pub const sample_bridge = "/F4\rb/G4\r\r"

// Whichever town it shows, a desk keeps its proposals in map/.
pub data Desk { app: App, session: ui.Session }

pub fn Desk.new(take town: Town = ravine_town()) -> Desk {
  Desk { app: App.new(town), session: ui.Session.new((80, 24)) }
}

// Types the keys, and returns the screen's words with one space between them.
pub fn Desk.press(edit self, keys: Str) -> ignorable Text {
  @session.send_keys(keys, uses_alt: false)
  frame =
    @session.render((edit provider) => with ui.View = edit provider { view.show(edit @app, "map") })
  frame.text().words().list().join(" ")
}

// The id of the cursor's corner.
pub fn Desk.corner(self) -> Text { @app.town.corners[@app.cursor].id }

// The side panel's rows, with just a bar between them.
pub fn side_panel(screen: Str) -> Text {
  screen.split_text("│").list().chunks(2).filter_map(row => row.get(1)?.trim()).join("│")
}

// ## The ravine town

pub fn screen_after(keys: Str) -> Text {
  var desk = Desk.new()
  desk.press(keys)
}

pub fn stops_after(keys: Str, take town: Town = ravine_town()) -> List<Size> {
  var desk = Desk.new(town)
  desk.press(keys)
  desk.app.survey.plan.stops.map(stop => stop.corner)
}

pub fn quits(keys: Str) -> Bool {
  var desk = Desk.new()
  desk.press(keys)
  desk.session.has_quit()
}

// ## The sample

// Loads the sample, with whatever the test has changed in its sheets.
pub fn sample_desk() -> Desk {
  run_as_written()  // Failed reads and saves have their own tests.
  Desk.new(storage.load_town("map"))
}

pub fn sample_after(keys: Str) -> Text {
  var desk = sample_desk()
  desk.press(keys)
}

pub fn add_row(sheet: Str, row: Str) { Fs.files["map/{sheet}.csv"].extend("{row}\n") }

pub fn rewrite(sheet: Str, text: Str, replacement: Str) {
  edit bytes = Fs.files["map/{sheet}.csv"]
  expect bytes.contains(text)
  bytes = bytes.replace(text, replacement)
}

// ## What was saved

pub fn saved(name: Str, file: Str) -> Text { Fs.files["map/proposals/{name}/{file}"].utf8_lossy() }

// The words of one part of proposal a's comparison.
pub fn saved_part(heading: Str) -> Text {
  summary = saved("a", "comparison.txt")
  part = summary.split_text("\n\n").first_where(each => each.starts_with(heading))
    else panic("the comparison has each part")
  part.words().list().join(" ")
}
