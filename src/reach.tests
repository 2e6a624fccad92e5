import ./plan { Plan }
import ./towns { SmallCorner, east_foot, east_rim, ravine_town, stops_at, west_foot, west_rim }
import ./ways { Mode }

fn walks_to(corners: [SmallCorner], mode: Mode = :with_stairs) -> Walks {
  Plan { stops: stops_at(corners) }.walks(ravine_town(), mode)
}

fn counted(walks: Walks, limit: Minutes = 5) -> Tally { tally(ravine_town().homes, walks, limit) }

fn compared(before: Walks, after: Walks) -> Comparison {
  compare(ravine_town().homes, before, after, 5)
}

test "a stop across a ravine serves nobody there" {
  expect counted(walks_to([west_rim])) == Tally { at_stop: [107], too_far: 40 }
}

test "those who need stairs are cut off in the step-free view" {
  expect counted(walks_to([west_rim], :step_free))
    == Tally { at_stop: [100], too_far: 40, cut_off: 7 }
}

test "someone within reach of several stops counts once, at the quickest" {
  expect counted(walks_to([west_foot, east_rim, west_rim, west_rim]), 60).at_stop == [0, 40, 107, 0]
}

test "a walk of exactly the limit is within it" {
  expect counted(walks_to([west_foot]), 8).within() == 100
  expect counted(walks_to([west_foot]), 7).within() == 0
}

test "with no stops, everyone is cut off" {
  expect counted(walks_to([])) == Tally { at_stop: [], cut_off: 147 }
  expect compared(walks_to([west_rim]), walks_to([])) == Comparison { lose: 107, longer: 147 }
}

test "moving a stop has winners and losers" {
  expect compared(walks_to([west_rim]), walks_to([east_rim]))
    == Comparison { gain: 40, lose: 107, shorter: 40, longer: 107 }
}

test "a walk can get shorter and still be too long" {
  expect compared(walks_to([west_rim]), walks_to([west_rim, east_foot]))
    == Comparison { shorter: 40 }
}
