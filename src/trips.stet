// Each corner's walk to the bus and, if that's counted too, its walk home.
part trip_rules

import ./walks { Walk, Walks, is_no_longer, is_no_worse, is_path, total_ms }
import ./ways { Link, keeps_up_with }

pub table Counting | title: Str {
  to_the_bus       | "to the bus"
  both_ways        | "both ways"
}

// This swaps a link's ends and keeps its time, unlike `Way.back`. A search toward the stops along
// such links traces each way home from its end.
fn mirrored(link: Link) -> Link { Link { ..link, from: link.to, to: link.from } }

// `homeward` is none when counting to the bus, which then doesn't pay for a second search.
pub type Trips { pub readonly to_bus: Walks, pub readonly homeward: Walks? }
  claim if @homeward is some(homeward) { mirrors(homeward, @to_bus) }

pub fn Trips.new(take to_bus: Walks, counting: Counting) -> Trips {
  claim identical(result.to_bus, old to_bus), result.counting() == counting

  if counting is :to_the_bus { return Trips { to_bus, homeward: none } }
  homeward = Walks.new(to_bus.from.size, to_bus.network.links.map(mirrored), to_bus.stops)
  Trips { to_bus, homeward }
}

pub fn Trips.with_stop(self, corner: Size) -> Trips {
  claim result.adds_stop(self, corner)

  to_bus = @to_bus.with_stops([corner])
  homeward = @homeward else return Trips { to_bus, homeward: none }
  Trips { to_bus, homeward: homeward.with_stops([corner]) }
}

// It's none if the way home has no path, or isn't counted.
pub fn Trips.walk_home(self, corner: Size) -> Walk? {
  claim result == @spec_walk_home(corner)

  homeward = @homeward else return none
  homeward.from[corner]
}

// The walk that gives a corner its time. It's none if either way that's counted has no path.
pub fn Trips.slower(self, corner: Size) -> Walk? {
  claim result == @spec_slower(corner)

  homeward = @homeward else return @to_bus.from[corner]
  (there, back) = (try @to_bus.from[corner], try homeward.from[corner])
  if back.ms > there.ms { back } else { there }
}

fn is_longer(after: Walk?, before: Walk?) -> Bool {
  was = before else return false
  now = after else return true
  now.ms > was.ms
}

pub fn Trips.has_longer_walk_than(self, other: Trips) -> Bool {
  claim result == not every corner in 0..@to_bus.from.size { @is_no_worse_at(corner, other) }

  for corner, walk in @to_bus.from {
    if is_longer(walk, other.to_bus.from[corner]) { return true }
    if is_longer(@walk_home(corner), other.walk_home(corner)) { return true }
  }

  false
}

// The links from a stop to this corner, in order. It's empty if the way home isn't counted.
pub fn Trips.path_home(self, corner: Size) -> List<Link> {
  require corner < @to_bus.from.size
  claim if @spec_walk_home(corner) is some(walk) {
    is_path(@to_bus.network.links, result, @to_bus.stops[walk.stop], corner)
      and total_ms(result) == walk.ms
  } else {
    result.is_empty()
  }

  homeward = @homeward else return []
  homeward.path(corner).map(mirrored).reversed()
}
