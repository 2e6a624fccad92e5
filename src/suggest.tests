import ./plan { Plan }
import ./survey { Survey }
import ./towns {
  SmallCorner, SmallTown, east_foot, east_rim, hilltop, ravine_town, stops_at, west_foot,
}
import ./ways { Mode }

test "candidates are ranked by who gains, then by whose walk is shorter, then as listed" {
  town = ravine_town()
  candidates = stops_at([hilltop, west_foot, east_foot, east_rim])
  ranked = rank(candidates, town.homes, Plan.today(town).walks(town, :with_stairs), 5)
  expect ranked.map(each => each.stop.corner) == [east_rim, west_foot, east_foot, hilltop]
}

test "a suggestion promises just what adding its stop does" (
  small: SmallTown,
  marked: [SmallCorner; 3],
  mode: Mode,
) {
  town = small.build()
  today = Plan.today(town)
  ranked = rank(stops_at(marked), town.homes, today.walks(town, mode), 2)
  for suggestion in ranked {
    actual = Survey.new(town, today.with_stop(suggestion.stop), mode, 2).comparison
    expect actual == suggestion.effect and actual.gain <= ranked[0].effect.gain
    expect actual.lose == 0 and actual.longer == 0
  }
}
