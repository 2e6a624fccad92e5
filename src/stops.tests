// Visiting, sliding, adding and removing stops.
import unix { FakeProcess }
import ./desks {
  Desk, add_row, disk_with_sample, down, left, right, sample_desk, screen_after, shift_tab,
  stops_after,
}
import ./town { Town }
import ./towns { east_foot, east_rim, hilltop, ravine_town, stops_at, west_foot, west_rim }

with Fs, Disk, FileInfo, FileControl = disk_with_sample(), Process = FakeProcess.new()

test "Shift-Tab goes round from the first stop to the last" {
  var desk = sample_desk()
  expect desk.corner() == "F7"
  desk.press(shift_tab)
  expect desk.corner() == "K4"
}

test "Tab goes to the stop that a corner walks to, and not where its way home starts" {
  var desk = sample_desk()
  desk.press("w/I3\r\t")
  expect desk.corner() == "J1"
}

test "Tab gets past two stops on one corner" {
  town = Town { ..ravine_town(), stops: stops_at([west_rim, west_rim, east_rim]) }
  expect stops_after("\tx", town) == [west_rim, west_rim]
}

test "sliding a stop across the ravine shows who gains and who loses" {
  expect screen_after("...").contains(each("Today 107", "Proposal 40", "Gain +40", "Lose -107"))
}

test "a stop slides past other stops, and not past the route's ends" {
  expect stops_after("{down}a\t.") == [east_foot, west_foot]
  expect stops_after(",") == [west_rim] and stops_after(".....") == [east_rim]
}

test "a stop keeps its name when it slides, so two can have the same one" {
  var desk = sample_desk()
  expect desk.press("/F5\ra.").contains("Moved New F5 to F3.")
  expect desk.press("/F5\ra").contains(each("Proposal 4,370", "6 New F5 355", "7 New F5 405"))
}

test "a stop halts at the end of a route that ends where it began" {
  add_row("route", "C8")
  var desk = sample_desk()
  expect desk.press("/K8\ra.").contains("Moved Mirador to C8.")
  expect desk.press(".").contains("The route has no free corner that way.")
  expect desk.press(",").contains("Moved Mirador to K8.")
}

test "a stop follows a route that passes a corner twice" {
  town = Town { ..ravine_town(), route: [west_rim, west_foot, east_foot, west_foot, east_rim] }
  expect stops_after("....", town) == [east_rim] and stops_after("....,,,,", town) == [west_rim]
}

test "another line's stop counts, but doesn't slide" {
  var desk = Desk.new(Town { ..ravine_town(), stops: stops_at([hilltop]) })
  expect desk.press(".").contains(each("This stop isn't on the route.", "Proposal 107"))
}

test "a stop is added only at a free corner of the route" {
  expect stops_after("{right}a") == [west_rim, east_rim]
  expect stops_after(each("a", "{left}a")) == [west_rim]
}

test "the last stop can be removed" {
  expect screen_after("x\t").contains(each("No path to a stop 147", "There are no stops."))
}

test "every change can be undone, even going back to today" {
  expect stops_after("..xuu") == [west_foot] and stops_after(".uuu") == [west_rim]
  expect stops_after("..r") == [west_rim] and stops_after("..ru") == [east_foot]
}
