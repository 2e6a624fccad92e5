// What follows from the claims on `Walks`, which only speak of one link at a time.
part of walks

// Each step is one of the links, and begins where the one before it ended.
pub spec fn is_path(links: [Link], path: [Link], start: Int, end: Int) -> Bool {
  if path.size == 0 { return start == end }
  path[0].from == start
    and path[path.size - 1].to == end
    and (every step in path { links.has(step) })
    and every at in 1..path.size { path[at - 1].to == path[at].from }
}

pub spec fn total_ms(path: [Link]) -> Int { path.sum(step => step.ms) }

// Whoever had a walk still has one, and it takes no longer.
pub spec fn is_no_longer(after: Walk?, before: Walk?) -> Bool {
  if before is some(was) { after is some(now) and now.ms <= was.ms }
}

// No path to any stop beats the walk that was found.
pub proof fn no_path_is_quicker(walks: Walks, path: [Link], start: Size, stop: Size) {
  require start < walks.from.size, stop < walks.stops.size
  require is_path(walks.network.links, path, start, walks.stops[stop])
  claim is_no_worse(walks.from[start], total_ms(path), stop)

  if path.size > 0 { no_path_is_quicker(walks, path[1..], path[0].to, stop) }
}

// With more or quicker links, or more stops, the old walk can still be made.
pub proof fn more_never_lengthens(before: Walks, after: Walks, corner: Size) {
  require corner < before.from.size, after.from.size == before.from.size
  require keeps_up_with(after.network.links, before.network.links)
  require every stop in before.stops { after.stops.has(stop) }
  claim is_no_longer(after.from[corner], before.from[corner])
  decreases before.from[corner]?.ms else 0

  if before.from[corner]?.first_link is some(number) {
    more_never_lengthens(before, after, before.network.links[number].to)
  }
}

// The order of the links makes no difference to how long a walk takes.
pub spec fn Walks.has_same_network(self, other: Walks) -> Bool {
  @from.size == other.from.size
    and (every link in @network.links { other.network.links.has(link) })
    and every link in other.network.links { @network.links.has(link) }
}

pub spec fn Walks.adds_stop(self, before: Walks, corner: Size) -> Bool {
  @has_same_network(before) and @stops == before.stops + [corner]
}
