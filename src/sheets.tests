import random

const two_corners = "id,x,y,elevation\na,0,0,100\nb,30,40,102.5\n"

fn with_streets(text: Str) -> Town {
  var town = read_corners(two_corners)
  add_streets(edit town, text)
  town
}

fn problem(read: fn() fails Invalid) -> Text {
  read() catch e { return e.message }
  "no problem"
}

fn corner_problem(rows: Str) -> Text {
  problem(() => { _ = read_corners("id,x,y,elevation\n{rows}") })
}

fn street_problem(rows: Str) -> Text {
  problem(() => { _ = with_streets("from,to,kind,length\n{rows}") })
}

test "a street is straight unless it has a length" {
  town = with_streets("from,to,kind,name,length\na,b,street,Pirul,\nb,a,stairs,,80\n")
  expect town.ways == [
    Way { from: 0, to: 1, kind: :street, length: 50_00, rise: 2_50 },
    Way { from: 1, to: 0, kind: :stairs, length: 80_00, rise: -2_50 },
  ]
  expect town.street_names == [["Pirul"], ["Pirul"]]
}

test "a spreadsheet's byte-order mark, spaces, blank rows and other columns are fine" {
  expect with_streets("\u{feff}kind,to,from,surface\r\nstreet, a ,b,dirt\r\n,,,\r\n").ways.size == 1
}

test "corners that make no sense are refused" {
  expect corner_problem("") == "there are no corners"
  expect corner_problem("a,0,0,0\na,9,9,0") == "line 3: corner a is listed twice"
  expect corner_problem(each("a b,0,0,0", ",0,0,0")) == "line 2: a corner's id has to be one word"
  expect corner_problem("a,1e300,0,0") == "line 2: x is beyond 100,000,000 metres"
  expect corner_problem("a,0,0,-10001") == "line 2: elevation is beyond 10,000 metres"
  expect corner_problem(each("a,0,0,high", "a,0,0,NaN", "a,0,0,")).contains("elevation")
  expect corner_problem("a,-99.21,19.35,2300\nb,-99.25,19.36,2350").contains("look like degrees")
}

test "a map in degrees is refused, even if one longitude has lost its sign" {
  rows = "a,-99.21,19.35,0\nb,-99.22,19.35,0\nc,99.22,19.36,0\nd,-99.21,19.36,0"
  expect corner_problem(rows).contains("look like degrees")
}

// Nine corners in a square, with two strays at any places in the sheet.
data Grid { strays: [(u8, i16, i16); 2] }

fn Grid.rows(self, west: F64, south: F64, spacing: F64) -> Text {
  var rows = List.filled_by(9, n => {
    "{n},{west + spacing * F64(n % 3)},{south + spacing * F64(n / 3)},0"
  })

  for n, (place, x, y) in @strays { rows.insert(place % 10, "stray{n},{x},{y},0") }
  rows.join("\n")
}

type Longitude = Int where -180 <= it < 180
type Latitude = Int where -90 <= it < 90

test "stray corners don't change whether a map is taken for degrees or metres" (
  grid: Grid,
  west: Longitude,
  south: Latitude,
) {
  expect corner_problem(grid.rows(F64(west), F64(south), 0.1)).contains("look like degrees")
  expect corner_problem(grid.rows(F64(west), F64(south), 5.0)) == "no problem"
}

test "streets that make no sense are refused" {
  expect street_problem("a,z,street,") == "line 2: there's no corner \"z\""
  expect street_problem("a,a,street,") == "line 2: both ends are at corner a"
  expect street_problem("a,b,street,0.05") == "line 2: 0.05 metres is too short to get from a to b"
  expect street_problem("a,b,street,49") == "no problem"
}

test "a kind that's misspelled or missing isn't taken for a street" {
  expect street_problem(each("a,b,stair,", "a,b,,")).contains("kind")
}

fn homes(rows: Str) -> List<(Int, Int)> {
  var town = read_corners(two_corners)
  add_blocks(edit town, "id,residents,corners\n{rows}")
  town.homes.map(home => (Int(home.corner), Int(home.residents)))
}

fn block_problem(rows: Str) -> Text {
  problem(() => { _ = homes(rows) })
}

test "a block's residents are shared among its corners" {
  expect homes(each("m,7,b a", "m,7,b a b")) == [(1, 4), (0, 3)]
}

test "blocks that share a corner each keep their residents, however few" {
  expect homes("m,1,a b\nn,0,b\no,6,b a") == [(0, 1), (1, 0), (1, 0), (1, 3), (0, 3)]
}

test "a block that would lose residents or count them twice is refused" {
  expect block_problem("m,7,a\nm,7,b") == "line 3: block m is listed twice"
  expect block_problem("m,7,") == "line 2: block m has no corners"
  expect block_problem("m,7,a z") == "line 2: there's no corner \"z\""
  expect block_problem("m,-6,a") == "line 2: block m can't have -6 residents"
  expect block_problem("m,*,a").contains("residents")
}

test "a candidate has to be on the route, but one of today's stops needn't be" {
  var town = read_corners(two_corners)
  expect add_route(edit town, "corner\n") fails Invalid { message: "the route has no corners" }
  add_route(edit town, "corner\na")
  expect read_stops(town, "name,corner\nMercado,b") == [Stop { name: "Mercado", corner: 1 }]
  expect read_candidates(town, "corner\na") == [Stop { name: "a", corner: 0 }]
  expect read_candidates(town, "corner\nb") fails Invalid {
    message: "line 2: b isn't on the route",
  }
}

test "a sheet with no heading doesn't silently lose its only row" {
  expect read_stops(read_corners(two_corners), each("Mercado,b\n", "")) fails Invalid { .. }
}

test "a damaged sheet is read or refused, and never panics" (position: u8, byte: u8) {
  var sheets: List<Text> = [
    two_corners,
    "from,to,kind,length\na,b,stairs,6e1",
    "id,residents,corners\nm,70,a b",
  ]
  edit sheet = sheets[each(0..3)]
  at = position % sheet.size
  sheet = "{sheet[..at]}{Char(byte)}{sheet[at + 1..]}"
  _ = problem(() => {
    var town = read_corners(sheets[0])
    add_streets(edit town, sheets[1])
    add_blocks(edit town, sheets[2])
  })
}

fn decimal(centimetres: Int) -> Text { (F64(centimetres) / 100.0).to_fixed(2) }

// In centimetres, the corners are five times `apart` from each other, and a given length is `bend`
// more than that.
test "a map loads exactly when no connection is steeper than its length allows" (
  kind: Kind,
  apart: u16,
  bend: u16?,
  base: i16,
  beyond: i8,
) {
  straight = 5 * Int(apart)
  given = bend.map(extra => max(straight + extra, 1))
  excess = each(Int(beyond), 0, 1)
  rise = each(1, -1) * ((given else straight) + 30_00 + excess)
  var town = read_corners("""
    id,x,y,elevation
    a,1000,0,{decimal(base)}
    b,{decimal(1000_00 + 3 * Int(apart))},{decimal(4 * Int(apart))},{decimal(base + rise)}
    """)
  rows = ["a,b", "b,a"].map(ends => "{ends},{kind.name},{given.map(decimal) else ""}")
  sheet = "from,to,kind,length\n{rows.join("\n")}"
  found = problem(() => add_streets(edit town, sheet))
  expect found.starts_with(if excess > 0 { "line 2: a at " } else { "no problem" })
  expect read_crossings(town, sheet).size == 2
}

test "ids that differ by more than the spaces around them are different" {
  other = each("M 1", "m  1", "m\u{a0}1", "m 1\u{200b}", "m 01")
  expect homes("m 1,7,a\n{other},5,b") == [(0, 7), (1, 5)]
}

// Unicode's spaces, but for the two that end a row.
const spaces = " \t\u{b}\u{c}\u{85}\u{a0}\u{1680}\u{2000}\u{2001}\u{2002}\u{2003}\u{2004}\u{2005}"
  + "\u{2006}\u{2007}\u{2008}\u{2009}\u{200a}\u{2028}\u{2029}\u{202f}\u{205f}\u{3000}"

// Each sheet ends in two columns with no heading, as a spreadsheet may leave them.
const whole_map = [
  "id,x,y,elevation,,\na,0,0,100,,\nb,30,40,102.5,,",
  "From,to,kind,name,length,,\na,b,stairs,El Pirul,60,,\n,,,,,,\nb,a,street,,,,",
  "id,residents,corners,,\nm,7,a b,,\nn,5,b,,",
  "corner,,\na,,\nb,,",
  "name,corner,,\n,a,,\nLa Cima,b,,",
  "name,x,y,,\nHonda,1,2,,\nHonda,3,4,,",
]

// The map and a proposal's crossings, or why they're refused.
fn outcome(sheets: [Text]) -> (Town, List<Way>, Text) {
  var town = Town {}, crossings = List<Way>()
  refusal = problem(() => {
    town = read_corners(sheets[0])
    add_streets(edit town, sheets[1])
    add_blocks(edit town, sheets[2])
    add_route(edit town, sheets[3])
    town.stops = read_stops(town, sheets[4])
    town.candidates = read_candidates(town, sheets[4])
    add_ravines(edit town, sheets[5])
    crossings = read_crossings(town, sheets[1])
  })

  (town, crossings, refusal)
}

fn gap(edit rng: random.Rng, at_least: Size) -> Text {
  kinds = spaces.char_list()
  List.filled_by(at_least + rng.below(3), _ => "{kinds[rng.below(kinds.size)]}").join("")
}

// Puts spaces around the cells and between a block's corners, and puts some cells in quotes.
fn padded(sheet: Str, edit rng: random.Rng) -> Text {
  var rows = List<Text>()
  for row in sheet.lines() {
    var cells = List<Text>()
    for cell in row.split(',') {
      (before, after) = (gap(edit rng, at_least: 0), gap(edit rng, at_least: 0))
      inner = cell.replace("a b", "a{gap(edit rng, at_least: 1)}b")
      quote = if rng.below(4) == 0 { "\"" } else { "" }
      cells.push("{quote}{before}{inner}{after}{quote}")
    }

    rows.push(cells.join(","))
  }

  rows.join("\n")
}

type Slip = repeat_row | drop_cell | change_cell(Word)

table Word | text: Str {
  blank    | ""
  corner   | "a"
  heading  | "corner"
  number   | "7"
}

test "spaces of any kind around its cells never change how a map is loaded or refused" (
  seed: u64,
  slip: Slip,
  place: (u8, u8, u8),
) {
  var sheets = whole_map.map(sheet => "{sheet}"), rng = random.new(seed)
  expect outcome(sheets).2 == "no problem"
  if each(false, true) {
    edit sheet = sheets[place.0 % sheets.size]
    var rows = csv.rows(sheet, ',')
    row = place.1 % rows.size
    column = place.2 % rows[row].size
    match slip {
      :repeat_row => rows.push(rows[row])
      :drop_cell => _ = rows[row].remove(column)
      :change_cell(word) => rows[row][column] = word.text
    }

    sheet = rows.map(cells => cells.join(",")).join("\n")
  }

  expect outcome(sheets.map(sheet => padded(sheet, edit rng))) == outcome(sheets)
}

test "a line break around a quoted cell is dropped too, and still counts as a line" {
  expect block_problem("\"m\r\n\",7,a\n\nm,7,b") == "line 5: block m is listed twice"
  expect block_problem("\"m\n\",7,a\n\nn,*,b").contains("line 5")
  expect block_problem("\"m\n\",7,a\n\nn,7").contains("line 5")
  town = with_streets("from,to,kind,name\na,b,street,\"\nEl\r\n\nPirul\"")
  expect town.street_names[0] == ["El\r\n\nPirul"]
}

test "a row may be longer than the csv library's usual limit of 1 MiB" {
  run_as_written()  // Damaging a sheet has its own test, on a small one.
  expect with_streets("from,to,kind,outline\na,b,street,{"0".repeat(1 << 20)}").ways.size == 1
}

test "a corner's id can't hold a space of any kind, since no block could name it" {
  expect corner_problem("a\u{a0}b,0,0,0") == "line 2: a corner's id has to be one word"
}
