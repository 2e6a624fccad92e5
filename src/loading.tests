// Loading the sample with a change to its sheets. sheets.tests has the rules of each sheet, and
// main.tests has how a refusal ends the program.
import unix { FakeProcess }
import ./desks { add_row, disk_with_sample, rewrite, sample_after, sample_desk }

with Fs, Disk, FileInfo, FileControl = disk_with_sample(), Process = FakeProcess.new()

// Z1 is 40 metres from F4, which is at 2,340.2.
test "the map's stairs may climb by their length plus 30 metres, and no more" {
  add_row("corners", "Z1,474610,2139299,2410.2")
  add_row("streets", each("F4,Z1,stairs,", "Z1,F4,stairs,"))
  expect sample_after("").contains("Today 4,178")

  rewrite("corners", "Z1,474610,2139299,2410.2", "Z1,474610,2139299,2410.3")
  _ = sample_desk() catch e {
    expect e.message.starts_with("streets.csv: line 159: ")
    expect e.message.contains("Z1 at 2,410.3 metres") and e.message.contains("F4 at 2,340.2 metres")
    return
  }

  panic("the map should have been refused")
}

test "a no-break space is dropped from a cell, and separates a block's corners" {
  rewrite("stops", "Mercado,F4", "Mercado,F4\u{a0}")
  rewrite("blocks", "M05,68,E1 F1", "M05,68,E1\u{a0}F1")
  expect sample_after("").contains("Today 4,178")
}

// The column has 400 for E4 to F4, and is otherwise blank.
fn add_street_column(heading: Str) {
  rewrite("streets", "\n", ",\n")
  rewrite("streets", "name,\n", "name,{heading}\n")
  rewrite("streets", "E4,F4,street,Pirul,", "E4,F4,street,Pirul,400")
}

test "a no-break space is dropped from a heading" {
  add_street_column("length\u{a0}")
  expect sample_after("").contains("Today 3,974")
}

test "a heading may be in capitals, but a column with another name is ignored" {
  (heading, today) = each(("length_m", "Today 4,178"), ("LENGTH", "Today 3,974"))
  add_street_column(heading)
  expect sample_after("").contains(today)
}

test "a quoted cell may have a comma, and spaces inside its quotes" {
  add_row("stops", `" Otra, sur ",K8`)
  expect sample_after("").contains(each("Today 4,552", "6 Otra, sur 467"))
}
