// The comparison that `c` shows and `s` saves. report.tests has its exact layout.
import unix { FakeProcess }
import ./desks {
  Desk, disk_with_sample, down, escape, left, right, sample_after, saved, saved_part, screen_after,
}
import ./town { Stop, Town }
import ./towns { ravine_town, west_rim }

with Fs, Disk, FileInfo, FileControl = disk_with_sample(), Process = FakeProcess.new()

// ## On the screen

test "c compares both views with today" {
  expect screen_after("t{right}\rc").contains("Gain the bus +40 0")
  expect screen_after("c{escape}") == screen_after("")
}

test "a stop's long name doesn't push the comparison's numbers out of sight" {
  name = "Calzada Desierto de los Leones esquina Camino Real de Minas"
  var desk = Desk.new(Town { ..ravine_town(), stops: [Stop { name, corner: west_rim }] })
  expect desk.press("t{right}\rc").contains("Gain the bus +40 0")
}

test "the comparison scrolls to its end on a small terminal" {
  expect sample_after("wg\rc{down.repeat(80)}").contains("Mirador (K8) 724")
}

type NameLength = Int where 1 <= it <= 100

test "however long a name or an id is, all of a notice and of the comparison can be read" (
  name_length: NameLength,
  id_length: NameLength,
  has_spaces: Bool,
) {
  var town = ravine_town()
  town.stops[0].name = (if has_spaces { "ñ " } else { "ñ" }).repeat(name_length).trim()
  town.corners[west_rim].id = "w".repeat(id_length)
  var desk = Desk.new(town)
  desk.session.resize((80, 130))
  screen = desk.press("b{right}\r")
  expect screen.replace(" ", "").contains(desk.app.notice.replace(" ", ""))

  page = desk.press("c")
  some(:comparison(summary)) = desk.app.dialog else panic("c opens the comparison")
  for line in summary.lines() { expect page.contains(line.words().list().join(" ")) }
  expect summary.count("ñ") == 6 * name_length  // There are six lists of stops.
}

// ## In the saved files

test "the comparison says who walks less and more by each counting" {
  _ = sample_after("w/K4\r.sa\r")
  expect saved_part("Of all 7,685 residents, both ways").contains(each("less 2,490", "more 1,042"))
  expect saved_part("Of all 7,685 residents, to the bus").contains(each("less 2,190", "more 384"))
}

test "the comparison has both countings, and where people board and get off" {
  _ = sample_after("/K8\rasa\r")
  for (heading, rows) in [
    ("Residents within 5 min, to the bus", "Today 4,178;Proposal 4,552"),
    ("Residents within 5 min, both ways", "Today 3,296;Proposal 4,020"),
    ("Of all 7,685 residents, both ways", "home today 882;home in the proposal 532"),
    ("Board at proposed stops", "Lechería (J1) 1,091;Secundaria (K4) 1,049;Mirador (K8) 467"),
    ("Get off at proposed stops", "Lechería (J1) 648;Secundaria (K4) 1,235;Mirador (K8) 724"),
  ] {
    for row in rows.split(';') { expect saved_part(heading).contains(row) }
  }
}

test "the comparison is the same whichever counting is on" {
  expect sample_after("/K8\rasa\rwsb\r").contains("Counting both ways")
  file = each("comparison.txt", "comparison.csv")
  expect saved("a", file) == saved("b", file)
}

test "the saved sheet tells apart two stops that have one name" {
  expect screen_after("...{left}asa\r").contains(each("1 Mercado 40", "2 Mercado 107"))
  sheet = Fs.files["map/proposals/a/comparison.csv"]
  expect sheet.contains("e,east_rim,40,Mercado,1000,Mercado,0,gains,west_rim,east_rim")
  expect sheet.contains("h,hilltop,7,Mercado,110,Mercado,110,stays_in,west_rim,west_rim")
}

test "the saved sheet has the way home, and the change both ways" {
  _ = sample_after("/K8\rasa\r")
  sheet = saved("a", "comparison.csv")
  rows =
    sheet.lines().filter(row => row.starts_with("with_stairs") and row.split(',').get(2) == "K6")
  expect not rows.is_empty()
  for row in rows {
    expect row.ends_with("Secundaria,165,Secundaria,165,stays_in,K4,K4,302,K4,169,K8,gains")
  }
}
