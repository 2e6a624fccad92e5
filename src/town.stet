// The map as it is today. It doesn't change once it's loaded.
import ./ways { Corner, Way }

// Everywhere in the program, a corner's number is its position in `corners`.
pub data Town {
  corners: List<Corner> = [],
  corner_numbers: Map<Text, Size> = Map(),
  ways: List<Way> = [],
  // For each corner, the names of the streets that meet there.
  street_names: List<List<Text>> = [],
}
