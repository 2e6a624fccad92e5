import ./plan { Plan }
import ./towns {
  SmallCorner, east_foot, east_rim, hilltop, ravine_town, stops_at, west_foot, west_rim,
}
import ./trips { Counting }
import ./ways { Mode }

fn walks_to(
  corners: [SmallCorner],
  mode: Mode = :with_stairs,
  counting: Counting = :to_the_bus,
) -> Trips {
  Trips.new(Plan { stops: stops_at(corners) }.walks(ravine_town(), mode), counting)
}

fn counted(walks: Trips, limit: Minutes = 5) -> Tally { tally(ravine_town().homes, walks, limit) }

fn compared(before: Trips, after: Trips) -> Comparison {
  compare(ravine_town().homes, before, after, 5)
}

test "a stop across a ravine serves nobody there" {
  expect counted(walks_to([west_rim])) == Tally { at_stop: [107], too_far: 40 }
}

test "those who need stairs are cut off in the step-free view" {
  expect counted(walks_to([west_rim], :step_free))
    == Tally { at_stop: [100], too_far: 40, cut_off: 7 }
}

test "someone within reach of several stops counts once, at the quickest" {
  expect counted(walks_to([west_foot, east_rim, west_rim, west_rim]), 60).at_stop == [0, 40, 107, 0]
}

test "a walk of exactly the limit is within it" {
  expect counted(walks_to([west_foot]), 8).within() == 100
  expect counted(walks_to([west_foot]), 7).within() == 0
}

test "with no stops, everyone is cut off" {
  expect counted(walks_to([])) == Tally { at_stop: [], cut_off: 147 }
  expect compared(walks_to([west_rim]), walks_to([])) == Comparison { lose: 107, longer: 147 }
}

test "moving a stop has winners and losers" {
  expect compared(walks_to([west_rim]), walks_to([east_rim]))
    == Comparison { gain: 40, lose: 107, shorter: 40, longer: 107 }
}

test "a walk can get shorter and still be too long" {
  expect compared(walks_to([west_rim]), walks_to([west_rim, east_foot]))
    == Comparison { shorter: 40 }
}

fn both_ways(corners: [SmallCorner]) -> Trips { walks_to(corners, counting: :both_ways) }

// The hilltop is 1:50 down the stairs from the west rim, and 3:20 back up.
test "whoever can walk down to the bus in time, but not back up, is too far home" {
  expect counted(both_ways([west_rim]), 1)
    == Tally { at_stop: [100], off_at_stop: [100], too_far: 47 }
  expect counted(both_ways([west_rim]), 3)
    == Tally { at_stop: [100], off_at_stop: [100], too_far: 40, too_far_home: 7 }
  expect counted(both_ways([west_rim]), 4)
    == Tally { at_stop: [107], off_at_stop: [107], too_far: 40 }
}

test "a quick way home doesn't make up for a slow walk to the bus" {
  expect counted(both_ways([hilltop]), 3) == Tally { at_stop: [7], off_at_stop: [7], too_far: 140 }
}
