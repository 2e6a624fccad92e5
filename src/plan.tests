import ./towns { SmallCorner, SmallTown, east_rim, hilltop, ravine_town, small_size, west_rim }
import ./ways { Kind }

fn seconds_from(corner: Size, mode: Mode, crossing: Kind? = none) -> Int? {
  town = ravine_town()
  var plan = Plan.today(town)
  if crossing is some(kind) {
    plan = plan.with_crossing(Way.straight(town.corners, west_rim, east_rim, kind))
  }

  plan.walks(town, mode).from[corner].map(walk => walk.ms / 1000)
}

test "a stop across a ravine is far away until there's a footbridge" {
  mode = each(Mode.all)
  expect seconds_from(east_rim, mode) == 1000
  expect seconds_from(east_rim, mode, :footbridge) == 40
}

test "the step-free view uses neither today's stairs nor new ones" {
  expect seconds_from(hilltop, :with_stairs) == 110 and seconds_from(hilltop, :step_free) is none
  expect seconds_from(east_rim, :with_stairs, :stairs) == 80
  expect seconds_from(east_rim, :step_free, :stairs) == 1000
}

test "adding a stop or a crossing lengthens no walk" (
  small: SmallTown,
  from: SmallCorner,
  to: SmallCorner,
  kind: Kind,
  mode: Mode,
) {
  town = small.build()
  plan = Plan.today(town)
  crossing = Way.straight(town.corners, from, to, kind)
  for larger in [plan.with_stop(Stop { name: "", corner: from }), plan.with_crossing(crossing)] {
    (before, after) = (plan.walks(town, mode), larger.walks(town, mode))
    for corner in 0..small_size {
      was = before.from[corner] else continue
      expect after.from[corner] is some(now) and now.ms <= was.ms
    }
  }
}
