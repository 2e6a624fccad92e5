// Counting both ways: what `w` switches, and what it does to the totals.
import unix { FakeProcess }
import ./desks {
  Desk, disk_with_sample, escape, quits, right, sample_after, sample_bridge, screen_after,
  side_panel,
}
import ./towns { slope_town }

with Fs, Disk, FileInfo, FileControl = disk_with_sample(), Process = FakeProcess.new()

test "w switches between counting to the bus and both ways, in either view" {
  expect sample_after("")
    .contains(each("Counting to the bus", "Today 4,178", "w ways ? help q quit"))
  expect sample_after("wfw") == sample_after("f") and sample_after("f").contains("Proposal 3,982")
}

test "w isn't an edit, so undoing, going back to today and opening leave it alone" {
  screen = sample_after("sa\r{sample_bridge}w{each("u", "r", "o\r")}")
  expect screen.contains("Counting both ways") and screen.contains("Proposal 3,296")
  expect screen_after("wu").contains("There's nothing to undo.") and quits("wq")
}

test "like f, w works while a crossing is drawn, and not in a box" {
  expect screen_after("b{right}w\r") == screen_after("wb{right}\r")
  expect screen_after("{each("c", "?", "/", "s")}w{escape}") == screen_after("")
}

test "counting both ways leaves out those who are too far home" {
  screen = sample_after("w")
  expect ["Counting both ways", "Today 3,296", "Proposal 3,296", "Too far home 882"].all(
    text => screen.contains(text)
  )
  expect sample_after("wf").contains(each("Today 3,193", "Proposal 3,193", "Too far home 789"))
}

test "a way home of exactly the limit is within it" {
  var desk = Desk.new(slope_town(:street))
  expect desk.press("w").contains(each("Proposal 10 100%", "Too far home 0"))
  expect side_panel(desk.press(right)).contains("Proposal 2:30 Abajo│home 5:00 Abajo")
  expect desk.press("[").contains(each("Proposal 0 0%", "Too far home 10"))
}

test "those who have no path aren't too far home" {
  var desk = Desk.new(slope_town(:stairs))
  expect desk.press("wf").contains(each("No path to a stop 10", "Too far home 0"))
}

test "a footbridge gains fewer residents both ways" {
  expect sample_after(sample_bridge).contains("Gain +665")
  expect sample_after("{sample_bridge}w")
    .contains(each("Today 3,296", "Proposal 3,809", "Gain +513", "Lose 0", "Too far home 1,034"))
}

test "sliding a stop uphill has winners and losers both ways" {
  expect sample_after("w/K4\r.")
    .contains(each("to K5", "Proposal 3,595", "Gain +409", "Lose -110", "Too far home 892"))
}
