// The map as it is today. It doesn't change once it's loaded.
import ./ways { Corner, Point, Way }

// The share of a block's residents who set out from one of its corners.
pub data Home { block: Text, corner: Size, residents: Size }

pub data Stop { name: Text, corner: Size }

// Everywhere in the program, a corner's number is its position in `corners`.
pub data Town {
  corners: List<Corner> = [],
  corner_numbers: Map<Text, Size> = Map(),
  ways: List<Way> = [],
  // For each corner, the names of the streets that meet there.
  street_names: List<List<Text>> = [],
  homes: List<Home> = [],
  // The corners that the bus passes, in order. It may pass one more than once.
  route: List<Size> = [],
  stops: List<Stop> = [],
  candidates: List<Stop> = [],
  // These are only for the picture. A ravine stops a walk because no way crosses it.
  ravines: Map<Text, List<Point>> = Map(),
}

pub fn Town.has_bus_at(self, corner: Size) -> Bool {
  @route.has(corner) or @stops.any(stop => stop.corner == corner)
}

// Shares a block's residents evenly among its corners. Any left over go to the first ones.
pub fn homes_of_block(block: Str, residents: Size, corners: [Size]) -> List<Home> {
  require corners.size > 0
  claim result.sum(home => home.residents) == residents

  // Each of the block's corners gets one share, and no other corner gets any.
  claim result.map(home => home.corner) == corners
  claim every home in result { home.block == block }

  // An earlier share is the same as a later one, or has one resident more.
  claim every at, later in result {
    every earlier in result[..at] { 0 <= earlier.residents - later.residents <= 1 }
  }

  (share, extra) = (residents / corners.size, residents % corners.size)
  var homes = List<Home>()
  for at, corner in corners {
    invariant homes.sum(home => home.residents) == at * share + min(at, extra)

    homes.push(Home { block, corner, residents: if at < extra { share + 1 } else { share } })
  }

  homes
}
