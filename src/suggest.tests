import ./plan { Plan }
import ./survey { Survey }
import ./towns {
  SmallCorner, SmallTown, east_foot, east_rim, hilltop, ravine_town, stops_at, west_foot, west_rim,
}
import ./trips { Counting }
import ./ways { Mode }

test "candidates are ranked by who gains, then by whose walk is shorter, then as listed" {
  town = ravine_town()
  candidates = stops_at([hilltop, west_foot, east_foot, east_rim])
  today = Trips.new(Plan.today(town).walks(town, :with_stairs), :to_the_bus)
  ranked = rank(candidates, town.homes, today, 5)
  expect ranked.map(each => each.stop.corner) == [east_rim, west_foot, east_foot, hilltop]
}

fn shortlisted(corners: [SmallCorner], mode: Mode = :with_stairs) -> List<Size> {
  town = ravine_town()
  today = Trips.new(Plan.today(town).walks(town, mode), :to_the_bus)
  shortlist(stops_at(corners), town.homes, today, 5).map(each => each.stop.corner)
}

test "a candidate is left out only if it shortens nobody's walk" {
  expect shortlisted([west_rim, hilltop]) == [hilltop]
  expect shortlisted([west_rim]).is_empty() and shortlisted([]).is_empty()
}

test "the view decides which candidate is best" {
  expect shortlisted([east_foot, hilltop, west_foot]) == [east_foot, west_foot, hilltop]
  expect shortlisted([east_foot, hilltop, west_foot], :step_free) == [hilltop, east_foot, west_foot]
}

test "a suggestion promises just what adding its stop does" (
  small: SmallTown,
  marked: [SmallCorner; 3],
  mode: Mode,
  counting: Counting,
) {
  town = small.build()
  today = Plan.today(town)
  ranked = rank(stops_at(marked), town.homes, Trips.new(today.walks(town, mode), counting), 2)
  for suggestion in ranked {
    actual = Survey.new(town, today.with_stop(suggestion.stop), mode, 2, counting).comparison
    expect actual == suggestion.effect and actual.gain <= ranked[0].effect.gain
    expect actual.lose == 0 and actual.longer == 0
  }
}
