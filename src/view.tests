// The screen as a whole, and the keys that don't change the proposal.
import unix { FakeProcess }
import ./desks {
  Desk, disk_with_sample, down, escape, right, sample_desk, screen_after, shift_right,
}

with Fs, Disk, FileInfo, FileControl = disk_with_sample(), Process = FakeProcess.new()

test "the screen starts with today's reach" {
  screen = screen_after("")
  expect screen.contains(each("With stairs, 5 min", "Today 107 72%", "Proposal 107 72%"))
}

test "a screen of any size can be drawn" (columns: u8, rows: u8) {
  var desk = Desk.new()
  desk.session.resize((Int(columns), Int(rows) / 4))
  desk.press("")
}

test "all of the help fits on a small terminal" {
  expect screen_after("?")
    .contains(each("erase a crossing that ends here", "from home to the bus.", "of the two walks."))
}

test "f switches both today and the proposal to the step-free view, and back" {
  screen = screen_after("f")
  expect screen.contains(each("Step-free", "Today 100", "Proposal 100", "No path to a stop 7"))
  expect screen_after("ff") == screen_after("")
}

test "the limit changes by a minute, and stops at one" {
  expect screen_after("]".repeat(12)).contains("Today 147 100%")
  expect screen_after("[".repeat(9)).contains(each(", 1 min", "Today 100"))
}

test "Shift and an arrow leap eight corners, and stop at the map's edge" {
  var desk = sample_desk()
  desk.press("/A1\r{shift_right}")
  expect desk.corner() == "I1"
  desk.press(shift_right)
  expect desk.corner() == "L1"
}

test "a search moves the cursor, and its letters aren't taken as commands" {
  expect screen_after("/east_foot\r") == screen_after("{right}{down}")
  expect screen_after("/f{escape}") == screen_after("")
}

test "a blank search leaves the cursor where it is" {
  expect screen_after("/{each("", "  ")}\r") == screen_after("")
}

test "a no-break space is dropped from what's typed" {
  expect screen_after("/east_foot\u{a0}\r") == screen_after("/east_foot\r")
  expect screen_after("sa\rsa\u{a0}\r").contains("there's already a proposal called a")
}

test "a notice lasts until the next key" {
  expect screen_after("/Reforma\r").contains("No corner or street is called Reforma.")
  expect not screen_after("/Reforma\r+").contains("Reforma")
}

test "a long notice is shown to its end" {
  _ = screen_after("s{"puente-".repeat(9)}\r")
  Fs.files["map/proposals/{"puente-".repeat(9)}/stops.csv"] = [0xf1]
  expect screen_after("o\r").contains("it isn't UTF-8 text")
}
