// The CSV sheets that describe a town or a plan. Every number and reference is checked here.
import csv
import unicode
import ./town { Stop, Town, homes_of_block }
import ./trimmed_csv
import ./ways { Corner, Kind, Point, Way }
import ./wording

const max_coordinate_metres = 100_000_000
const max_length_metres = 3 * max_coordinate_metres
const max_elevation_metres = 10_000
const max_extra_rise_metres = 30
const max_block_residents = 1_000_000_000

pub data Invalid { message: Text }

data CornerRow is csv.Csv { id: Text, x: F64, y: F64, elevation: F64 }
data WayRow is csv.Csv { from: Text, to: Text, kind: Kind, name: Text?, length: F64? }
data BlockRow is csv.Csv { id: Text, residents: Int, corners: Text }
data RouteRow is csv.Csv { corner: Text }
data RavineRow is csv.Csv { name: Text?, x: F64, y: F64 }
data StopRow is csv.Csv { name: Text?, corner: Text }

fn invalid(message: Str) -> Invalid { Invalid { message } }

// Passes each row to `handle`, and adds the row's line to whatever that finds wrong.
fn each_row<T: csv.Csv + Owned>(text: Str, handle: fn(T) fails Invalid) fails Invalid {
  options = csv.RecordOptions { allow_missing: ["name", "length"] }
  var rows = trimmed_csv.Reader.new(text) catch e { fail invalid("{e}") }
  for column in csv.column_names<T>() {
    if not rows.has_column(column) and not options.allow_missing.has(column) {
      fail invalid("line 1: no column is named {column}")
    }
  }

  while (rows.next<T>(options) catch e { fail invalid("{e}") }) is some(row) {
    handle(row) catch e { fail invalid("line {rows.line()}: {e.message}") }
  }
}

fn centimetres(column: Str, metres: F64, max_metres: Int) -> Int {
  if not metres.abs() <= F64(max_metres) {
    fail invalid("{column} is beyond {max_metres.with_commas()} metres")
  }

  (metres * 100.0).round().to_int() else panic("its range was just checked")
}

fn point(x: F64, y: F64) -> Point {
  Point {
    x: centimetres("x", x, max_coordinate_metres),
    y: centimetres("y", y, max_coordinate_metres),
  }
}

fn corner_number(town: Town, id: Str) -> Size {
  town.corner_numbers.get(id) else fail invalid("there's no corner \"{id}\"")
}

// Read as metres, a city in degrees would fit on a table, and everyone would live next to a stop.
// Three corners in four decide, so that a few strays can't hide it.
fn looks_like_degrees(corners: [Corner]) -> Bool {
  middle_x = corners.map(corner => corner.at.x).sorted()[corners.size / 2]
  middle_y = corners.map(corner => corner.at.y).sorted()[corners.size / 2]
  huddled = corners.count(corner => {
    max((corner.at.x - middle_x).abs(), (corner.at.y - middle_y).abs()) < 2_00
  })

  corners.size > 1
    and max(middle_x.abs(), middle_y.abs()) <= 180_00
    and 4 * huddled >= 3 * corners.size
}

// Returns a town that has only its corners so far.
pub fn read_corners(text: Str) -> Town {
  var town = Town {}
  each_row<CornerRow>(text, row => {
    if unicode.words(row.id).size != 1 { fail invalid("a corner's id has to be one word") }
    if town.corner_numbers.has(row.id) { fail invalid("corner {row.id} is listed twice") }
    elevation = centimetres("elevation", row.elevation, max_elevation_metres)
    town.corner_numbers[row.id] = town.corners.size
    town.corners.push(Corner { id: row.id, at: point(row.x, row.y), elevation })
    town.street_names.push([])
  })

  if town.corners.is_empty() { fail invalid("there are no corners") }
  if looks_like_degrees(town.corners) {
    fail invalid("x and y look like degrees, but have to be metres, as in UTM")
  }

  town
}

fn ends_of(town: Town, row: WayRow) -> (Size, Size) {
  (from, to) = (corner_number(town, row.from), corner_number(town, row.to))
  if from == to { fail invalid("both ends are at corner {row.from}") }
  (from, to)
}

// The length that's given, or else the straight line, which is 0 if one end is above the other.
fn length_of(row: WayRow, start: Corner, end: Corner) -> Int {
  straight = start.at.distance_to(end.at)
  metres = row.length else return straight
  length = centimetres("length", metres, max_length_metres)

  // Rounding and the map's projection can make a true length a little short of the straight line.
  if length < 1 or length < straight * 95 / 100 - 1_00 {
    fail invalid("{metres} metres is too short to get from {row.from} to {row.to}")
  }

  length
}

// A GIS may write -9999 or 0 for an elevation that it lacks, which shows as an impossible slope.
fn check_rise(start: Corner, end: Corner, length: Int) {
  if (end.elevation - start.elevation).abs() > length + max_extra_rise_metres * 100 {
    fail invalid(
      "{wording.elevation(start)} and {wording.elevation(end)} differ in elevation by more than"
        + " the length between them plus {max_extra_rise_metres} metres"
    )
  }
}

pub fn add_streets(edit town: Town, text: Str) {
  each_row<WayRow>(text, row => {
    (from, to) = ends_of(town, row)
    length = length_of(row, town.corners[from], town.corners[to])
    check_rise(town.corners[from], town.corners[to], length)
    town.ways.push(Way.new(town.corners, from, to, row.kind, length))
    if row.name is some(name) {
      for end in [from, to] { town.street_names[end].push_unique(name) }
    }
  })
}

pub fn add_blocks(edit town: Town, text: Str) {
  var seen = Set<Text>()
  each_row<BlockRow>(text, row => {
    if seen.has(row.id) { fail invalid("block {row.id} is listed twice") }
    seen.add(row.id)
    if not 0 <= row.residents <= max_block_residents {
      fail invalid("block {row.id} can't have {row.residents} residents")
    }

    // A polygon's outline repeats its first corner, which mustn't get two shares for that.
    corners = Set.of(unicode.words(row.corners).map(id => corner_number(town, id))).keys()
    if corners.is_empty() { fail invalid("block {row.id} has no corners") }
    town.homes.append(homes_of_block(row.id, row.residents, corners))
  })
}

pub fn add_route(edit town: Town, text: Str) {
  each_row<RouteRow>(text, row => town.route.push(corner_number(town, row.corner)))
  if town.route.is_empty() { fail invalid("the route has no corners") }
}

fn stop_of(town: Town, row: StopRow) -> Stop {
  Stop { name: row.name else row.corner, corner: corner_number(town, row.corner) }
}

// A stop that's off the route belongs to another bus line.
pub fn read_stops(town: Town, text: Str) -> List<Stop> {
  var stops = List<Stop>()
  each_row<StopRow>(text, row => stops.push(stop_of(town, row)))
  stops
}

pub fn read_candidates(town: Town, text: Str) -> List<Stop> {
  var candidates = List<Stop>()
  each_row<StopRow>(text, row => {
    candidate = stop_of(town, row)
    if not town.route.has(candidate.corner) { fail invalid("{row.corner} isn't on the route") }
    candidates.push(candidate)
  })

  candidates
}

pub fn add_ravines(edit town: Town, text: Str) {
  each_row<RavineRow>(text, row => {
    town.ravines.get_or_insert(row.name else "", []).push(point(row.x, row.y))
  })
}

pub fn write_stops(town: Town, stops: [Stop]) -> Text {
  var sheet = csv.Writer.for_programs(',', line_ending: :lf)
  sheet.write_row(["name", "corner"])
  for stop in stops { sheet.write_row([stop.name, town.corners[stop.corner].id]) }
  sheet.take_text()
}

// A saved length is left out, since the map's corners may have been corrected since then.
pub fn read_crossings(town: Town, text: Str) -> List<Way> {
  var crossings = List<Way>()
  each_row<WayRow>(text, row => {
    (from, to) = ends_of(town, row)
    crossings.push(Way.straight(town.corners, from, to, row.kind))
  })

  crossings
}

pub fn write_crossings(town: Town, crossings: [Way]) -> Text {
  var sheet = csv.Writer.for_programs(',', line_ending: :lf)
  sheet.write_row(["from", "to", "kind", "length"])
  for way in crossings {
    metres = "{way.length / 100}.{(way.length % 100).zero_pad(2)}"
    sheet.write_row([town.corners[way.from].id, town.corners[way.to].id, way.kind.name, metres])
  }

  sheet.take_text()
}
