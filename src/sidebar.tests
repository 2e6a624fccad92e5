import unix { FakeProcess }
import ./desks { disk_with_sample, left, right, sample_after, screen_after, side_panel }

with Fs, Disk, FileInfo, FileControl = disk_with_sample(), Process = FakeProcess.new()

test "the side panel describes the cursor's corner" {
  screen = screen_after(right)
  expect screen.contains(each("Orilla", "40 people out of reach", "Today 16:40 Mercado", "[○]"))
  expect screen_after("f{left}").contains(each("hilltop, at 20 m", "Proposal no path"))
}

test "the side panel says whether the bus passes the cursor's corner" {
  expect screen_after(right).contains("Orilla (bus)") and not screen_after(left).contains("(bus)")
}

test "the side panel shows both walks, each with its own stop" {
  (corner, walks) = each(
    ("K6", "2:45 Secundaria│home 5:02 Secundaria"),
    ("I3", "3:59 Lechería│home 3:36 Secundaria"),
    ("H3", "5:28 Lechería│home 4:41 Secundaria"),
  )
  expect side_panel(sample_after("w/{corner}\r")).contains("Today {walks}│Proposal {walks}")
}

test "counting both ways, the sample's stops fit on the screen, with room for another" {
  expect side_panel(sample_after("w"))
    .contains("1 La Capilla 436│2 Mercado 582│3 El Puente 395│4 Lechería 1,091│5 Secundaria 792")
  expect sample_after("wg\r").contains(each("1 La Capilla 436", "6 Mirador 467"))
}
