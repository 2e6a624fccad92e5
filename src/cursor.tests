import graph
import ./towns { east_foot, east_rim, hilltop, ravine_town, west_foot, west_rim }
import ./ways { Point }

test "the cursor goes to the nearest corner ahead, even across a ravine" {
  corners = ravine_town().corners
  expect Heading.all.map(heading => neighbor(corners, west_rim, heading))
    == [none, west_foot, hilltop, east_rim]
}

type Small = Int where 0 <= it < 8

test "the arrows can reach every corner" (places: List<(Small, Small, Small)>) {
  corners = places.map(((x, y, elevation)) => Corner { id: "", at: Point { x, y }, elevation })
  if corners.is_empty() { return }
  reached = graph.reachable<Size>([0], from => {
    Heading.all.filter_map(heading => neighbor(corners, from, heading))
  })

  expect reached.size == corners.size
}

test "a search finds an id, or goes round a street's corners" {
  town = ravine_town()
  expect search(town, west_rim, each("hilltop", "HILLTOP", "PEÑÓN")) == hilltop
  expect search(town, west_foot, "hidal") == east_foot
    and search(town, east_foot, "hidal") == west_foot
  expect search(town, west_rim, "Reforma") is none
}

test "two corners on a diagonal don't hide a third" {
  corners =
    [(3, 0), (4, 4), (1, 2)].map(((x, y)) => Corner { id: "", at: Point { x, y }, elevation: 0 })
  expect neighbor(corners, 0, :up) == 1
}

test "Up and Down go between the ends of stairs that go straight up" {
  corners = [5_00, 0].map(elevation => Corner { id: "", at: Point { x: 0, y: 0 }, elevation })
  expect neighbor(corners, 0, :down) == 1 and neighbor(corners, 1, :up) == 0
}
