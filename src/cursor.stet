// Where the cursor can go. It's always on a corner.
import unicode
import ./town { Town }
import ./ways { Corner }

pub table Heading | east: Int | north: Int {
  up              | 0         | 1
  down            | 0         | -1
  left            | -1        | 0
  right           | 1         | 0
}

// Up and Down go through the corners that share a place by their height, and then as listed.
fn next_level(corners: [Corner], from: Size, heading: Heading) -> Size? {
  if heading.north == 0 { return none }
  var levels = List<Size>()
  for number, corner in corners {
    if corner.at == corners[from].at { levels.push(number) }
  }

  levels.sort_by(number => corners[number].elevation)
  level = levels.find(from) else panic("a corner is at its own place")
  levels.get(level + heading.north)
}

// The nearest corner within 45 degrees of the heading, whether or not a street leads there.
// Each diagonal belongs to just one heading, and wins a tie. Otherwise two corners could pass the
// cursor back and forth, and hide a third.
pub fn neighbor(corners: [Corner], from: Size, heading: Heading) -> Size? {
  if next_level(corners, from, heading) is some(number) { return number }
  var nearest: (Int, Int, Size)? = none
  for number, corner in corners {
    (east, north) = (corner.at.x - corners[from].at.x, corner.at.y - corners[from].at.y)
    ahead = east * heading.east + north * heading.north
    aside = east * heading.north - north * heading.east
    if not -ahead < aside <= ahead { continue }
    found = (ahead + aside.abs(), -aside, number)
    if nearest is some(best) and best < found { continue }
    nearest = found
  }

  nearest.map(best => best.2)
}

// The corner with this id, or else the next one after `from` on a street whose name contains it.
pub fn search(town: Town, from: Size, query: Str) -> Size? {
  if town.corner_numbers.get(query) is some(number) { return number }
  wanted = unicode.lower(query)
  if town.corners.find_where(corner => unicode.lower(corner.id) == wanted) is some(number) {
    return number
  }

  for step in 1..=town.corners.size {
    corner = (from + step) % town.corners.size
    if town.street_names[corner].any(name => unicode.lower(name).contains(wanted)) { return corner }
  }

  none
}
