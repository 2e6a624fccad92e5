// Spreads walking times outward from the stops, to find each corner's quickest walk to the bus.
//
// This is Dijkstra's search. It isn't lib/graph's, because it has to settle ties between stops in a
// fixed way, and to add a stop without starting again.
part walk_rules

import ./ways { Link, keeps_up_with }

// `arriving[corner]` has the numbers of the links that end at that corner.
pub type Network { pub readonly links: List<Link>, pub readonly arriving: List<List<Size>> }
  claim every link in @links { link.from < @arriving.size and link.to < @arriving.size }
  claim every number, link in @links { @arriving[link.to].has(number) }
  claim every corner, numbers in @arriving {
    every number in numbers { number < @links.size and @links[number].to == corner }
  }

fn Network.new(corner_count: Size, take links: List<Link>) -> Network {
  require links.all(link => link.from < corner_count and link.to < corner_count)
  claim result.links == old links, result.arriving.size == corner_count

  var arriving = List.filled(corner_count, List<Size>())
  for number, link in links { arriving[link.to].push(number) }

  Network { links, arriving }
}

pub fn Network.has_link(self, from: Size, to: Size) -> Bool {
  claim result == any link in @links { link.from == from and link.to == to }

  @arriving[to].any(number => @links[number].from == from)
}

// `stop` is a position in the list of stops. `first_link` is none at the stop itself.
pub data Walk { ms: Int, stop: Size, first_link: Size? }

// Of two stops that are equally quick, the one that's listed first wins.
fn is_as_good(walk: Walk?, ms: Int, stop: Size) -> Bool {
  walk is some(known) and (known.ms < ms or (known.ms == ms and known.stop <= stop))
}

// The claims' own wording of that order, so that a slip in one doesn't change the other.
pub spec fn is_no_worse(walk: Walk?, ms: Int, stop: Int) -> Bool {
  walk is some(known) and (known.ms < ms or (known.ms == ms and known.stop <= stop))
}

// Setting out along this link doesn't improve on the walk that's known.
spec fn is_no_shortcut(link: Link, found: [Walk?]) -> Bool {
  if found[link.to] is some(rest) { is_no_worse(found[link.from], link.ms + rest.ms, rest.stop) }
}

// The walk is at its stop, or its first link leads to a corner whose walk is good enough.
spec fn is_backed(links: [Link], stops: [Size], found: [Walk?], corner: Int) -> Bool {
  walk = found[corner] else return true
  if walk.ms < 0 or walk.stop >= stops.size { return false }
  number = walk.first_link else return walk.ms == 0 and stops[walk.stop] == corner
  number < links.size
    and links[number].from == corner
    and links[number].to < found.size
    and is_no_worse(found[links[number].to], walk.ms - links[number].ms, walk.stop)
}

// `stops` has the corner of each stop. `from[corner]` is none if no path leads from it to a stop.
pub type Walks {
  pub readonly network: Frozen<Network>,
  pub readonly stops: List<Size>,
  pub readonly from: List<Walk?>,
}
  claim @from.size == @network.arriving.size
  claim every stop, corner in @stops { corner < @from.size and is_no_worse(@from[corner], 0, stop) }
  claim every link in @network.links { is_no_shortcut(link, @from) }
  claim every corner in 0..@from.size { is_backed(@network.links, @stops, @from, corner) }

pub fn Walks.new(corner_count: Size, take links: List<Link>, stops: [Size]) -> Walks {
  claim result.network.links == old links, result.stops == stops, result.from.size == corner_count

  network = Frozen.of(Network.new(corner_count, links))
  Walks { network, stops: [], from: List<Walk?>.filled(corner_count, none) }.with_stops(stops)
}

data Visit { ms: Int, corner: Size }

fn is_sooner(a: Visit, b: Visit) -> Bool { a.ms < b.ms }

// The corners whose walks have improved, and whose neighbors haven't been told yet.
type Frontier { queue: Heap<Visit>, is_waiting: List<Bool> }
  claim every visit in @queue.items() { visit.corner < @is_waiting.size }
  claim every corner, is_waiting in @is_waiting {
    if is_waiting {
      any visit in @queue.items() { visit.corner == corner }
    }
  }

fn Frontier.add(edit self, corner: Size, ms: Int) {
  require corner < @is_waiting.size
  claim @is_waiting.size == old @is_waiting.size
  claim every other in 0..@is_waiting.size {
    @is_waiting[other] == (other == corner or (old @is_waiting)[other])
  }

  @queue.push(Visit { ms, corner }, is_sooner)
  @is_waiting[corner] = true
}

fn Frontier.take_soonest(edit self) -> Size? {
  claim @is_waiting.size == old @is_waiting.size
  claim if result is some(corner) { corner < @is_waiting.size } else { not @is_waiting.has(true) }
  claim every other in 0..@is_waiting.size {
    result == other or @is_waiting[other] == (old @is_waiting)[other]
  }

  while @queue.pop(is_sooner) is some(visit) {
    if @is_waiting[visit.corner] {
      @is_waiting[visit.corner] = false
      return visit.corner
    }
  }

  none
}

// Returns the walks once there are stops at these corners too. It only visits what they improve.
pub fn Walks.with_stops(self, added: [Size]) -> Walks {
  require added.all(corner => corner < @from.size)
  claim result.network.links == @network.links, result.stops == @stops + added
  claim result.from.size == @from.size

  links = @network.links[..]
  stops = @stops + added
  var found = @from
  var frontier = Frontier { queue: Heap(), is_waiting: List.filled(found.size, false) }
  for stop in @stops.size..stops.size {
    invariant every done in 0..stop { is_no_worse(found[stops[done]], 0, done) }

    // A stop's own walk can really be made.
    invariant every each in 0..found.size { is_backed(links, stops, found, each) }

    corner = stops[stop]
    if is_as_good(found[corner], 0, stop) { continue }
    found[corner] = Walk { ms: 0, stop, first_link: none }
    frontier.add(corner, 0)
  }

  loop {
    // Every walk so far can really be made.
    invariant every each in 0..found.size { is_backed(links, stops, found, each) }

    // Only a link into the frontier can still be a shortcut, so none is once that's empty.
    invariant every link in links { frontier.is_waiting[link.to] or is_no_shortcut(link, found) }

    corner = frontier.take_soonest() else break
    rest = found[corner] else panic("only a corner that has a walk is in the frontier")
    for at, number in @network.arriving[corner] {
      invariant found[corner] == rest

      // A walk that improves here can still really be made.
      invariant every each in 0..found.size { is_backed(links, stops, found, each) }
      invariant every other in links {
        other.to == corner or frontier.is_waiting[other.to] or is_no_shortcut(other, found)
      }

      invariant every done in 0..at {
        is_no_shortcut(links[@network.arriving[corner][done]], found)
      }

      link = links[number]
      ms = link.ms + rest.ms
      if is_as_good(found[link.from], ms, rest.stop) { continue }
      found[link.from] = Walk { ms, stop: rest.stop, first_link: number }
      frontier.add(link.from, ms)
    }
  }

  Walks { network: @network, stops, from: found }
}

// The links of a corner's walk, in order. It's empty at a stop, and where there's no walk.
pub fn Walks.path(self, start: Size) -> List<Link> {
  require start < @from.size
  claim if @from[start] is some(walk) {
    is_path(@network.links, result, start, @stops[walk.stop]) and total_ms(result) == walk.ms
  } else {
    result.is_empty()
  }

  var path = List<Link>(), corner = start
  while @from[corner]?.first_link is some(number) {
    invariant corner < @from.size and is_path(@network.links, path, start, corner)
    invariant if @from[start] is some(walk) {
      @from[corner] is some(rest) and rest.stop == walk.stop and total_ms(path) + rest.ms == walk.ms
    } else {
      path.is_empty()
    }

    path.push(@network.links[number])
    corner = @network.links[number].to
  }

  path
}
