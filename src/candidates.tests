// Marking candidates and taking a suggestion. suggest.tests has the ranking itself.
import unix { FakeProcess }
import ./desks {
  Desk, disk_with_sample, down, left, right, sample_after, screen_after, stops_after,
}
import ./town { Stop, Town }
import ./towns { east_rim, ravine_town, west_foot, west_rim }

with Fs, Disk, FileInfo, FileControl = disk_with_sample(), Process = FakeProcess.new()

test "the best marked candidate is suggested, and Enter adds it" {
  marks = "{down}m/east_rim\rm\t"
  expect screen_after(marks).contains("◇")
  expect screen_after("{marks}g").contains("New east_rim +40 40")
  expect stops_after("{marks}g\r") == [west_rim, east_rim]
  expect stops_after("{marks}g{down}\r") == [west_rim, west_foot]
}

test "Enter adds the candidate that was chosen, even if another is on its corner" {
  candidates = ["Norte", "Sur"].map(name => Stop { name, corner: east_rim })
  var desk = Desk.new(Town { ..ravine_town(), candidates })
  expect desk.press("g{down}\r").contains("Added Sur.")
}

test "nothing is suggested if no candidate would help the proposal" {
  expect screen_after(each("g", "mmg", "{left}mg")).contains("Mark some candidates first")
  expect screen_after("{right}mag").contains("No candidate would shorten anyone's walk.")
}

test "counting both ways favors the uphill candidate" {
  ranked = [
    "Mirador +724 1,551",
    "Las Canchas +516 2,411",
    "El Tanque +496 971",
    "Clínica +151 723",
  ]
  screen = sample_after("wg")
  places = ranked.filter_map(row => screen.find_bytes(row))
  expect places.size == 4 and places.is_sorted() and screen.contains("5 min, both ways")
  expect sample_after("wg\r").contains("Proposal 4,020")
  expect sample_after("g\r").contains(each("Added Las Canchas.", "Gain +425"))
}
