// How amounts are written for the planner.
import ./reach { Tally }
import ./walks { Walk }
import ./ways { Corner, Kind, Way }

// This rounds up, so that a walk that's just over the limit never reads as the limit itself.
pub fn seconds(walk: Walk) -> Int { walk.ms.ceil_div(1000) }

pub fn walking_time(walk: Walk) -> Text {
  "{seconds(walk) / 60}:{(seconds(walk) % 60).zero_pad(2)}"
}

expect walking_time(Walk { ms: 300_000, stop: 0, first_link: none }) == "5:00"
expect walking_time(Walk { ms: 300_001, stop: 0, first_link: none }) == "5:01"

pub fn signed(count: Int) -> Text { "{if count > 0 { "+" } else { "" }}{count.with_commas()}" }

expect [1200, 0, -3].map(signed) == ["+1,200", "0", "-3"]

// This rounds down, so that 100% means everyone.
pub fn percent(part: Int, whole: Int) -> Text {
  if whole == 0 { "-" } else { "{part * 100 / whole}%" }
}

expect percent(999, 1000) == "99%" and percent(0, 0) == "-"

pub fn share(tally: Tally) -> Text {
  "{tally.within().with_commas()} {percent(tally.within(), tally.everyone()).pad_start(4)}"
}

pub fn metres(centimetres: Int) -> Text { "{(centimetres + 50).floor_div(100).with_commas()} m" }

expect metres(2310_50) == "2,311 m" and metres(-3_20) == "-3 m"

// This doesn't round, so that the planner can find the number in corners.csv.
pub fn elevation(corner: Corner) -> Text {
  number = (F64(corner.elevation) / 100.0).to_fixed(2).without_trailing_zeros().with_commas()
  "{corner.id} at {number} metres"
}

pub fn crossing(corners: [Corner], way: Way) -> Text {
  ends = "from {corners[way.from].id} to {corners[way.to].id}"
  "{way.kind.name} {ends}: {metres(way.length)}, slope {percent(way.rise.abs(), way.length)}"
}

pub fn kinds(crossings: [Way]) -> Text {
  Kind.all
    .filter(kind => crossings.any(way => way.kind == kind))
    .map(kind => kind.name)
    .join(" and ")
}
