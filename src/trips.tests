import ./model { Model }
import ./plan { Plan }
import ./town { Stop }
import ./towns { SmallCorner, SmallTown, small_size }
import ./ways { Mode }

fn link(from: Size, to: Size, ms: Int) -> Link { Link { from, to, kind: :street, ms } }

fn both_ways(links: [Link], stops: [Size]) -> Trips {
  Trips.new(Walks.new(3, copy links, stops), :both_ways)
}

// Corner 0 is below corner 1, and above corner 2.
const hillside = [link(1, 0, 4), link(0, 1, 8), link(0, 2, 3), link(2, 0, 6)]

test "people ride past and walk down" {
  trips = both_ways(hillside, [1, 2])
  expect trips.to_bus.path(0) == [link(0, 2, 3)] and trips.path_home(0) == [link(1, 0, 4)]
}

test "the slower walk gives the time, if both are counted" {
  expect both_ways(hillside, [1]).slower(0)?.ms == 8
  expect both_ways(hillside, [2]).slower(0)?.ms == 6
  expect Trips.new(both_ways(hillside, [2]).to_bus, :to_the_bus).slower(0)?.ms == 3
  expect both_ways([each(link(0, 1, 5), link(1, 0, 5))], [1]).slower(0) is none
}

test "of two stops that are equally quick to walk home from, the first listed wins" {
  stops: List<Size> = each([1, 2], [2, 1])
  expect both_ways([link(1, 0, 5), link(2, 0, 5)], stops).path_home(0) == [link(stops[0], 0, 5)]
}

test "each way home matches the model, and an added stop doesn't lengthen it" (
  small: SmallTown,
  added: SmallCorner,
  mode: Mode,
) {
  town = small.build()
  before = Trips.new(Plan.today(town).walks(town, mode), :both_ways)
  after = before.with_stop(added)
  plan = Plan.today(town).with_stop(Stop { name: "", corner: added })
  expected = Model { town, plan, mode, limit: 5 }.walks_home()
  (some(was), some(now)) = (before.homeward, after.homeward) else panic("both ways are counted")
  for corner in 0..small_size {
    expect now.from[corner].map(walk => (walk.ms, walk.stop)) == expected.get(corner)
    expect after.path_home(corner).sum(step => step.ms) == (now.from[corner]?.ms else 0)
    if was.from[corner] is some(earlier) {
      expect now.from[corner] is some(later) and later.ms <= earlier.ms
    }
  }
}
