// Drawing, redrawing and erasing crossings.
import unix { FakeProcess }
import ./desks {
  Desk, add_row, disk_with_sample, down, escape, left, right, sample_after, sample_bridge,
  sample_desk, saved, saved_part, screen_after,
}
import ./towns { SmallTown }
import ./ways { Kind }

with Fs, Disk, FileInfo, FileControl = disk_with_sample(), Process = FakeProcess.new()

const sample_stairs = "/F4\rt/G4\r\r"
const sample_bridge_back = "/G4\rb/F4\r\r"

// The keys for each view and counting.
const settings = ["", "f", "w", "fw"]

fn saved_crossings() -> Text { saved("a", "crossings.csv").lines()[1..].join(" ") }

// ## Drawing

test "a footbridge counts once it's finished, in both views" {
  expect screen_after("b{right}").contains(each("to east_rim: 50 m, slope 0%", "Gain 0"))
  expect screen_after("b{right}\r{each("", "f")}").contains(each("Gain +40", "Proposal 0:40", "#"))
}

test "new stairs help nobody in the step-free view" {
  expect screen_after("t{right}\r").contains("Gain +40")
  expect screen_after("t{right}\rf").contains("Gain 0")
}

test "a crossing can be canceled, erased from either end, or undone" {
  ending = each("{escape}\r", "\re", "\r{left}e", "\ru")
  expect screen_after("b{right}{ending}").contains("Gain 0")
}

test "a crossing needs two ends, and isn't drawn twice" {
  expect screen_after("b\r").contains("Move to the other end first.")
  expect screen_after("b{right}\rb{left}\r").contains("already drawn")
}

test "a proposal's crossing may be as steep as the planner likes" {
  add_row("corners", "Z1,474610,2139299,2500")
  var desk = sample_desk()
  expect desk.press("/F4\rt/Z1\r\r").contains("Added stairs from F4 to Z1")
  drawn = desk.app.survey.plan
  expect desk.press("sa\rro\r").contains("Opened a.") and desk.app.survey.plan == drawn
}

// ## Redrawing

test "a footbridge replaces stairs, and is saved alone" {
  var desk = sample_desk()
  expect desk.press(sample_stairs).contains("Gain +298")
  screen = desk.press(sample_bridge)
  expect screen.contains("Replaced stairs with footbridge from F4 to G4: 135 m, slope 0%.")
  expect screen.contains("Gain +665")
  desk.press("sa\r")
  expect saved_crossings() == "F4,G4,footbridge,135.00"
  expect saved_part("Proposed crossings")
    == "Proposed crossings footbridge from F4 to G4: 135 m, slope 0%"
}

test "a crossing is replaced from either end, so erasing uncovers nothing" {
  var desk = sample_desk()
  screen = desk.press("{each(settings)}{sample_stairs}{sample_bridge_back}")
  expect screen.contains("Replaced stairs with footbridge from G4 to F4")
  expect desk.press("e").contains("Gain 0")
  expect desk.press("e").contains("No crossing of yours ends here.")
}

test "replacing a crossing is one edit" {
  var desk = sample_desk()
  expect desk.press("w{sample_stairs}").contains("Gain +70")
  with_stairs = desk.app.survey.plan
  expect desk.press(sample_bridge).contains("Gain +513")
  expect desk.press("u").contains("Gain +70") and desk.app.survey.plan == with_stairs
  expect desk.press("u").contains("Gain 0")
}

test "a replacement is the newest crossing, and leaves alone one that shares an end" {
  var desk = sample_desk()
  desk.press("f{sample_stairs}/F4\rt/G5\r\r{sample_bridge}sa\r")
  expect saved_crossings() == "F4,G5,stairs,154.93 F4,G4,footbridge,135.00"
  screen = desk.press("f/F4\re")
  expect screen.contains("Erased footbridge") and screen.contains("Gain +79")
}

test "undoing puts a replaced crossing back at its place in the list" {
  _ = sample_after("{sample_stairs}/F4\rt/G5\r\r{sample_bridge}usa\r")
  expect saved_crossings() == "F4,G4,stairs,135.00 F4,G5,stairs,154.93"
}

test "drawing the same kind twice leaves nothing new to undo" {
  var desk = sample_desk()
  screen = desk.press("{sample_bridge}{sample_bridge_back}")
  expect screen.contains("That crossing is already drawn.") and screen.contains("Gain +665")
  expect desk.press("u").contains("Gain 0")
}

test "the map's own stairs aren't replaced" {
  var desk = sample_desk()
  screen = desk.press("/D7\rb/E7\r\r")
  expect desk.app.notice.starts_with("Added footbridge")
  expect screen.contains("Today 4,178") and screen.contains("Gain +85")
  expect desk.press("e").contains("Proposal 4,178")
}

// ## Stairs in place of a footbridge

test "stairs don't replace a footbridge if that would lengthen a walk" {
  var desk = sample_desk()
  desk.press("{each(settings)}{each(sample_bridge, sample_bridge_back)}")
  with_bridge = desk.app.survey.plan
  expect desk.press(sample_stairs)
    .contains("That would lengthen a walk. To draw it anyway, erase the footbridge first.")
  expect desk.app.survey.plan == with_bridge
  expect desk.press("u").contains("Gain 0")
}

test "stairs replace a footbridge that no walk needs" {
  var desk = Desk.new()
  desk.press("{each(settings)}{right}ab{left}\r")
  with_bridge = desk.app.survey.plan
  expect desk.press("t{right}\r")
    .contains("Replaced footbridge with stairs from west_rim to east_rim: 50 m, slope 0%.")
  expect desk.app.survey.plan.crossings.map(way => way.kind) == [Kind.stairs]
  desk.press("u")
  expect desk.app.survey.plan == with_bridge
}

// Corner 2 is 120 seconds from corner 1 by the map's stairs, and as far from corner 0 by the
// bridge.
test "a footbridge that only a step-free walk needs is kept in either view" {
  var desk = Desk.new(SmallTown { ways: [(1, 2, :stairs)], homes: [(2, 1)], stops: [0, 1] }.build())
  expect desk.press("{each(settings)}b/2\r\rt/0\r\r")
    .contains("That would lengthen a step-free walk.")
  expect desk.app.survey.plan.crossings.map(way => way.kind) == [Kind.footbridge]
}

// Corner 3 walks down to corner 0 in 65 seconds, and climbs back in 120. The bridge to corner 4
// takes 80.
test "a footbridge that only a walk home needs is kept in either counting" {
  var town = SmallTown { ways: [(3, 0, :street)], homes: [(3, 1)], stops: [0, 4] }.build()
  town.corners[4].at.x = 100_00
  var desk = Desk.new(town)
  expect desk.press("{each(settings)}/3\rb/4\r\rt/3\r\r").contains("That would lengthen a walk.")
  expect desk.app.survey.plan.crossings.map(way => way.kind) == [Kind.footbridge]
}

test "stairs replace a footbridge if a street is just as quick" {
  expect screen_after("b/west_foot\r\rt/west_rim\r\r").contains("Replaced footbridge with stairs")
}

test "stairs can be drawn once the footbridge is erased" {
  screen = sample_after("{sample_bridge}{sample_stairs}e{sample_stairs}")
  expect screen.contains("Added stairs") and screen.contains("Gain +298")
}

// ## A proposal that was saved with several between two corners

// Opens a proposal that has today's stops, and these rows in crossings.csv.
fn sample_opened_with(crossings: Str) -> Desk {
  _ = sample_after("sa\r")
  Fs.files["map/proposals/a/crossings.csv"] = copy "from,to,kind\n{crossings}".bytes
  var desk = sample_desk()
  desk.press("o\r")
  desk
}

test "a proposal that was saved with both crossings opens with both" {
  var desk = sample_opened_with("F4,G4,stairs\nF4,G4,footbridge")
  page = desk.press("c{down.repeat(80)}")
  expect page.contains("stairs from F4 to G4") and page.contains("footbridge from F4 to G4")
  expect desk.press(escape).contains("Gain +665")
  expect desk.press("/F4\re").contains("Gain +298")
}

test "where an opened proposal has both crossings, either is already drawn" {
  var desk = sample_opened_with("F4,G4,stairs\nF4,G4,footbridge")
  opened = desk.app.survey.plan
  expect desk.press(each(sample_stairs, sample_bridge)).contains("That crossing is already drawn.")
  expect desk.app.survey.plan == opened
}

test "a footbridge replaces all that an edited sheet has between its corners" {
  var desk = sample_opened_with("F4,G4,stairs\nF4,G4,street\nG4,F4,stairs")
  expect desk.press(sample_bridge).contains("Replaced street and stairs with footbridge")
  expect desk.app.survey.plan.crossings.map(way => way.kind) == [Kind.footbridge]
}
