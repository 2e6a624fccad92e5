// Towns that several test files use.
import ./sheets
import ./town { Home, Stop, Town }
import ./ways { Corner, Kind, Point, Way }

pub const west_rim: Size = 0
pub const east_rim: Size = 1
pub const west_foot: Size = 2
pub const east_foot: Size = 3
pub const hilltop: Size = 4

// Two rims face each other across a ravine that's 50 m wide. The road goes round by its foot, 600 m
// to the south. Only stairs lead from the west rim, where the stop is, to the hilltop.
pub fn ravine_town() -> Town {
  var town = sheets.read_corners("""
    id,x,y,elevation
    west_rim,0,600,0
    east_rim,50,600,0
    west_foot,0,0,0
    east_foot,50,0,0
    hilltop,-50,600,20
    """)
  sheets.add_streets(edit town, """
    from,to,kind,name
    west_rim,west_foot,street,Camino Real
    west_foot,east_foot,street,Hidalgo
    east_foot,east_rim,street,Orilla
    west_rim,hilltop,stairs,Peñón
    """)
  sheets.add_blocks(edit town, "id,residents,corners\nw,100,west_rim\ne,40,east_rim\nh,7,hilltop")
  sheets.add_route(edit town, "corner\nwest_rim\nwest_foot\neast_foot\neast_rim")
  town.stops = sheets.read_stops(town, "name,corner\nMercado,west_rim")
  town
}

// Ten residents live 150 m from the stop, and 30 m above it.
pub fn slope_town(kind: Kind) -> Town {
  var town = sheets.read_corners("id,x,y,elevation\nA,1000,1000,0\nB,1150,1000,30")
  sheets.add_streets(edit town, "from,to,kind\nA,B,{kind.name}")
  sheets.add_blocks(edit town, "id,residents,corners\nb,10,B")
  town.stops = sheets.read_stops(town, "name,corner\nAbajo,A")
  town
}

pub const small_size = 6

pub type SmallCorner = Size where it < small_size

// Six corners on a slope, for generated tests to connect and to fill with people.
pub data SmallTown {
  ways: List<(SmallCorner, SmallCorner, Kind)>,
  homes: List<(SmallCorner, u8)>,
  stops: List<SmallCorner>,
}

pub fn stops_at(corners: [SmallCorner]) -> List<Stop> {
  corners.map(corner => Stop { name: "{corner}", corner })
}

pub fn SmallTown.build(self) -> Town {
  corners = List.filled_by(small_size, n => {
    Corner { id: "{n}", at: Point { x: n % 3 * 75_00, y: n / 3 * 75_00 }, elevation: n / 3 * 10_00 }
  })

  Town {
    corners,
    corner_numbers: Map.of_pairs(List.filled_by(small_size, n => ("{n}", Size(n)))),
    street_names: List.filled(small_size, List<Text>()),
    ways: @ways.map(((from, to, kind)) => Way.straight(corners, from, to, kind)),
    homes: @homes.map(((corner, residents)) => Home { block: "", corner, residents }),
    stops: stops_at(@stops.first_items(2)),
  }
}
