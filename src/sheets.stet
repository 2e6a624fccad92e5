// Reads the CSV sheets that describe a town. Every number and every reference is checked here.
import csv
import ./town { Town }
import ./ways { Corner, Kind, Point, Way }

const max_coordinate_metres = 100_000_000
const max_elevation_metres = 10_000

pub data Invalid { message: Text }

data CornerRow is csv.Csv { id: Text, x: F64, y: F64, elevation: F64 }
data WayRow is csv.Csv { from: Text, to: Text, kind: Kind, name: Text?, length: F64? }

fn invalid(message: Str) -> Invalid { Invalid { message } }

// Passes each row to `handle`, and adds the row's line to whatever that finds wrong.
fn each_row<T: csv.Csv + Owned>(text: Str, handle: fn(T) fails Invalid) fails Invalid {
  options = csv.RecordOptions { allow_missing: ["name", "length"], trim_cells: true }
  var reader = csv.named_reader(text, ',') catch e { fail invalid("{e}") }
  while (reader.next() catch e { fail invalid("{e}") }) {
    if reader.row.all(cell => cell.is_blank()) { continue }
    row = reader.decode<T>(options) catch e { fail invalid("{e}") }
    handle(row) catch e { fail invalid("line {reader.line}: {e.message}") }
  }
}

fn centimetres(column: Str, metres: F64, max_metres: Int) -> Int {
  if not metres.abs() <= F64(max_metres) {
    fail invalid("{column} is beyond {max_metres.with_commas()} metres")
  }

  (metres * 100.0).round().to_int() else panic("its range was just checked")
}

fn point(x: F64, y: F64) -> Point {
  Point {
    x: centimetres("x", x, max_coordinate_metres),
    y: centimetres("y", y, max_coordinate_metres),
  }
}

fn corner_number(town: Town, id: Str) -> Size {
  town.corner_numbers.get(id) else fail invalid("there's no corner \"{id}\"")
}

// Read as metres, a city in degrees would fit on a table, and everyone would live next to a stop.
fn looks_like_degrees(corners: [Corner]) -> Bool {
  corners.size > 1 and corners.all(corner => {
    (at, first) = (corner.at, corners[0].at)
    max(at.x.abs(), at.y.abs()) <= 180_00
      and max((at.x - first.x).abs(), (at.y - first.y).abs()) < 2_00
  })
}

// Returns a town that has only its corners so far.
pub fn read_corners(text: Str) -> Town {
  var town = Town {}
  each_row<CornerRow>(text, row => {
    if row.id.words().count() != 1 { fail invalid("a corner's id has to be one word") }
    if town.corner_numbers.has(row.id) { fail invalid("corner {row.id} is listed twice") }
    elevation = centimetres("elevation", row.elevation, max_elevation_metres)
    town.corner_numbers[row.id] = town.corners.size
    town.corners.push(Corner { id: row.id, at: point(row.x, row.y), elevation })
    town.street_names.push([])
  })

  if town.corners.is_empty() { fail invalid("there are no corners") }
  if looks_like_degrees(town.corners) {
    fail invalid("x and y look like degrees, but have to be metres, as in UTM")
  }

  town
}

fn way_of(town: Town, row: WayRow) -> Way {
  (from, to) = (corner_number(town, row.from), corner_number(town, row.to))
  if from == to { fail invalid("both ends are at corner {row.from}") }
  straight = Way.straight(town.corners, from, to, row.kind)
  metres = row.length else return straight
  length = centimetres("length", metres, max_coordinate_metres)

  // Rounding and the map's projection can make a true length a little short of the straight line.
  if length < 1 or length < straight.length * 95 / 100 - 1_00 {
    fail invalid("{metres} metres is too short to get from {row.from} to {row.to}")
  }

  Way { ..straight, length }
}

pub fn add_streets(edit town: Town, text: Str) {
  each_row<WayRow>(text, row => {
    way = way_of(town, row)
    town.ways.push(way)
    if row.name is some(name) {
      for end in [way.from, way.to] { town.street_names[end].push_unique(name) }
    }
  })
}
