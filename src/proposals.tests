// Saving and opening by the keys. storage.tests has what happens when the disk fails.
import unix { FakeProcess }
import ./desks {
  Desk, disk_with_sample, down, quits, rewrite, right, sample_after, sample_bridge, saved,
  screen_after, stops_after,
}
import ./town { Town }
import ./towns { east_foot, east_rim, hilltop, ravine_town, stops_at, west_foot, west_rim }

with Fs, Disk, FileInfo, FileControl = disk_with_sample(), Process = FakeProcess.new()

test "a proposal is saved with its comparison" {
  expect screen_after("b{right}\rs Puente Peñón \r").contains("Saved in proposals/Puente Peñón,")
  expect Fs.files["map/proposals/Puente Peñón/comparison.txt"].contains("+40")
}

test "the example in README.md saves the comparison that it shows" {
  _ = sample_after("\tb{right}\rg\rspuente\r")
  expect saved("puente", "comparison.txt").starts_with("""
    Residents within 5 min, to the bus    With stairs   Step-free
      Today                                4,178  54%  3,982  51%
      Proposal                             5,268  68%  5,072  65%
      Gain the bus                             +1,090      +1,090
      Lose the bus                                  0           0
    """)
}

test "a name that's taken can be corrected" {
  var desk = Desk.new()
  expect desk.press(".sa\r.sa\r").contains("Can't save: there's already a proposal called a")
  expect desk.press("2\r").contains("Saved in proposals/a2")
}

test "a saved proposal can be opened in a later session" {
  expect screen_after("o").contains("No proposal has been saved yet.")
  _ = screen_after(".sa\r.sb\r")
  expect stops_after("o\r") == [west_foot] and stops_after("o{down}\r") == [east_foot]
  expect quits("o\rq") and stops_after("xo\ru").is_empty()
}

test "the box for opening warns only about the proposal on the map" {
  expect screen_after("sa\r.o").contains("The one on the map isn't saved.")
  expect not screen_after(".ro").contains("isn't saved")
}

test "a proposal that no longer fits the map is refused" {
  _ = screen_after("sa\r")
  Fs.files["map/proposals/a/stops.csv"] = copy "corner\ngone\n".bytes
  expect screen_after("o\r").contains(`Can't open: stops.csv: line 2: there's no corner "gone"`)
}

test "a proposal is refused if the bus no longer passes its new stop" {
  _ = screen_after("{right}asa\r")
  var desk = Desk.new(Town { ..ravine_town(), route: [west_rim, west_foot] })
  screen = desk.press("o\r")
  expect screen.contains("Gain 0")
  expect screen.contains("Can't open: no bus passes New east_rim, at corner east_rim.")
}

test "a proposal opens with another line's stop, unless that has closed" {
  town = Town { ..ravine_town(), stops: stops_at([hilltop]) }
  _ = stops_after("/east_rim\rasa\r", town)
  expect stops_after("o\r", town) == [hilltop, east_rim] and stops_after("o\r") == [west_rim]
}

test "a saved crossing's length is ignored, but has to be a number or blank" {
  _ = sample_after("{sample_bridge}sx\r")
  rewrite("proposals/x/crossings", "135.00", "999")
  expect sample_after("o\r").contains("Gain +665")
  rewrite("proposals/x/crossings", "footbridge,999", "footbridge,")
  expect sample_after("o\r").contains("Gain +665")
  rewrite("proposals/x/crossings", "footbridge,", "footbridge,140 m")
  expect sample_after("o\r")
    .contains(each("Can't open: crossings.csv: length: must be a number, on line 2", "Gain 0"))
}
