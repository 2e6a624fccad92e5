fn hundred_metres(kind: Kind, rise: Rise) -> Way {
  Way { from: 0, to: 1, kind, length: 100_00, rise }
}

fn seconds_each_way(kind: Kind, rise: Rise) -> (Int, Int) {
  way = hundred_metres(kind, rise)
  (way.forth().ms / 1000, way.back().ms / 1000)
}

test "a flat street or footbridge is walked at 4.5 km/h" {
  expect seconds_each_way(each(Kind.street, Kind.footbridge), 0) == (80, 80)
}

test "any climb slows a walk, and only a steep descent does" {
  expect seconds_each_way(:street, 10_00) == (140, 80)
  expect seconds_each_way(:street, 25_00) == (230, 110)
}

test "stairs are slower than a street on the same slope" {
  expect seconds_each_way(:stairs, 25_00) == (310, 190)
}

test "the step-free view leaves out stairs and nothing else" {
  ways = Kind.all.map(kind => hundred_metres(kind, 0))
  expect links_of(ways, :with_stairs).size == 6
  expect links_of(ways, :step_free).map(link => link.kind)
    == [:street, :footbridge, :street, :footbridge]
}

test "stairs that go straight up take time in both directions" {
  corners = [0, 5_00].map(elevation => Corner { id: "", at: Point { x: 0, y: 0 }, elevation })
  spiral = Way.straight(corners, 0, 1, :stairs)
  expect (spiral.forth().ms, spiral.back().ms) == (30_016, 10_016)
}
