const corner_count = 6

// Few corners and few times make for many loops and ties.
type CornerNumber = Size where it < corner_count
type ShortMs = Int where 1 <= it <= 4

fn link(from: Size, to: Size, ms: Int) -> Link { Link { from, to, kind: :street, ms } }

// Finds the time from `start` to everywhere by trying every link again and again, and then picks
// the quickest stop.
fn plain_quickest(links: [Link], stops: [Size], start: Size) -> (Int, Int)? {
  var times = Map<Int, Int>.of_pairs([(start, 0)])
  for _ in 0..corner_count {
    for step in links {
      arrival = (times.get(step.from) else continue) + step.ms
      times[step.to] = min(times.get(step.to) else arrival, arrival)
    }
  }

  var choices = List<(Int, Int)>()
  for stop, corner in stops { choices.push((times.get(corner) else continue, stop)) }
  choices.min()
}

test "each walk matches a plain search, and its path adds up" (
  drawn: List<(CornerNumber, CornerNumber, ShortMs)>,
  first: List<CornerNumber>,
  later: List<CornerNumber>,
) {
  links = drawn.map(((from, to, ms)) => link(from, to, ms))
  walks = Walks.new(corner_count, links, first.first_items(2).map(corner => Size(corner)))
    .with_stops(later.first_items(2).map(corner => Size(corner)))
  for start in 0..corner_count {
    found = walks.from[start]
    expect found.map(walk => (walk.ms, Int(walk.stop))) == plain_quickest(links, walks.stops, start)

    walk = found else continue
    var corner = start
    for step in walks.path(start) {
      expect links.has(step) and step.from == corner
      corner = step.to
    }

    expect corner == walks.stops[walk.stop] and walks.path(start).sum(step => step.ms) == walk.ms
  }
}

test "a walk is timed toward the stop" {
  expect Walks.new(2, [link(0, 1, 9), link(1, 0, 2)], [1]).from[0]?.ms == 9
}

test "a tie goes to the stop that's listed first" {
  stops: List<Size> = each([1, 2], [2, 1])
  expect Walks.new(3, [link(0, 1, 5), link(0, 2, 5)], stops).from[0]?.stop == 0
}

test "a corner with no path to a stop has no walk" {
  expect Walks.new(3, [link(0, 1, 5)], [2]).from[0] is none
}
