// A Session runs the view with no terminal.
import ./town { Town }
import ./towns { ravine_town }

type Desk { app: App, session: ui.Session }

fn Desk.new(take town: Town = ravine_town()) -> Desk {
  Desk { app: App.new(town), session: ui.Session.new((80, 24)) }
}

// Types the keys, and returns the screen's words with one space between them.
fn Desk.press(edit self, keys: Str) -> ignorable Text {
  @session.send_keys(keys, uses_alt: false)
  frame = @session.render((edit provider) => with ui.View = edit provider { show(edit @app) })
  frame.text().words().list().join(" ")
}

fn screen_after(keys: Str) -> Text {
  var desk = Desk.new()
  desk.press(keys)
}

test "the screen starts with today's reach" {
  screen = screen_after("")
  expect screen.contains(each("With stairs, 5 min", "Today 107 72%", "Proposal 107 72%"))
}

test "f switches both today and the proposal to the step-free view, and back" {
  screen = screen_after("f")
  expect screen.contains(each("Step-free", "Today 100", "Proposal 100", "No path to a stop 7"))
  expect screen_after("ff") == screen_after("")
}

test "the limit changes by a minute, and stops at one" {
  expect screen_after("]".repeat(12)).contains("Today 147 100%")
  expect screen_after("[".repeat(9)).contains(each(", 1 min", "Today 100"))
}

test "the map shows who's within reach, and crosses out stairs in the step-free view" {
  expect screen_after("").contains(each("●", "○", "≡"))
  expect screen_after("f").contains("×") and not screen_after("f").contains("≡")
}

test "a screen of any size can be drawn" (columns: u8, rows: u8) {
  var desk = Desk.new()
  desk.session.resize((Int(columns), Int(rows) / 4))
  desk.press("")
}
