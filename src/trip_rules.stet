// What holds of the way home, in terms of the links as they're really walked. The names that
// begin with spec_ are the claims' own wording of a walk, and no code calls them.
part of trips

spec fn mirrors(homeward: Walks, to_bus: Walks) -> Bool {
  homeward.from.size == to_bus.from.size
    and homeward.stops == to_bus.stops
    and homeward.network.links == to_bus.network.links.map(mirrored)
}

pub spec fn Trips.counting(self) -> Counting {
  if @homeward is none { :to_the_bus } else { :both_ways }
}

pub spec fn Trips.spec_walk_to_bus(self, corner: Size) -> Walk? {
  if corner < @to_bus.from.size { @to_bus.from[corner] } else { none }
}

pub spec fn Trips.spec_walk_home(self, corner: Size) -> Walk? {
  if @homeward is some(homeward) and corner < homeward.from.size {
    homeward.from[corner]
  } else {
    none
  }
}

// Counting both ways, a corner's time is that of its slower walk. Having no walk is slowest.
pub spec fn Trips.spec_slower(self, corner: Size) -> Walk? {
  if @homeward is none or is_no_longer(@spec_walk_home(corner), @spec_walk_to_bus(corner)) {
    @spec_walk_to_bus(corner)
  } else {
    @spec_walk_home(corner)
  }
}

// No path from any stop beats the way home that was found, or ties with it from an earlier stop.
pub proof fn no_way_home_is_quicker(trips: Trips, path: [Link], stop: Size, end: Size) {
  require trips.counting() is :both_ways
  require end < trips.to_bus.from.size, stop < trips.to_bus.stops.size
  require is_path(trips.to_bus.network.links, path, trips.to_bus.stops[stop], end)
  claim is_no_worse(trips.spec_walk_home(end), total_ms(path), stop)

  if path.last() is some(last) {
    no_way_home_is_quicker(trips, path[..path.size - 1], stop, last.from)
  }
}

// With more or quicker links, or more stops, both of the old walks can still be made.
pub proof fn more_never_lengthens(before: Trips, after: Trips, corner: Size) {
  require corner < before.to_bus.from.size, after.to_bus.from.size == before.to_bus.from.size
  require after.counting() == before.counting()
  require keeps_up_with(after.to_bus.network.links, before.to_bus.network.links)
  require every stop in before.to_bus.stops { after.to_bus.stops.has(stop) }
  claim after.is_no_worse_at(corner, before)

  walks.more_never_lengthens(before.to_bus, after.to_bus, corner)
  if before.homeward is some(was) and after.homeward is some(now) {
    walks.more_never_lengthens(was, now, corner)
  }
}

pub spec fn Trips.is_no_worse_at(self, corner: Size, other: Trips) -> Bool {
  is_no_longer(@spec_walk_to_bus(corner), other.spec_walk_to_bus(corner))
    and is_no_longer(@spec_walk_home(corner), other.spec_walk_home(corner))
}

pub spec fn Trips.has_same_network(self, other: Trips) -> Bool {
  @counting() == other.counting() and @to_bus.has_same_network(other.to_bus)
}

pub spec fn Trips.adds_stop(self, before: Trips, corner: Size) -> Bool {
  @counting() == before.counting() and @to_bus.adds_stop(before.to_bus, corner)
}
