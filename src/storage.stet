// A map's folder on disk.
import io
import ./sheets
import ./town { Town }

pub data Failure { message: Text }

// Passes a sheet's text to `parse`, and adds the sheet's name to whatever that finds wrong.
fn read_sheet<T: Owned>(folder: Path, name: Str, parse: fn(Str) -> T fails sheets.Invalid) -> T {
  text = io.read_text("{folder}/{name}") catch e { fail Failure { message: "{e.unquoted()}" } }
  parse(text) catch e { fail Failure { message: "{name}: {e.message}" } }
}

fn has_sheet(folder: Path, name: Str) -> Bool {
  io.exists("{folder}/{name}") catch e { fail Failure { message: "{e.unquoted()}" } }
}

pub fn load_town(folder: Path) -> Town {
  var town = read_sheet(folder, "corners.csv", text => sheets.read_corners(text))
  read_sheet(folder, "streets.csv", text => sheets.add_streets(edit town, text))
  read_sheet(folder, "blocks.csv", text => sheets.add_blocks(edit town, text))
  read_sheet(folder, "route.csv", text => sheets.add_route(edit town, text))
  town.stops = read_sheet(folder, "stops.csv", text => sheets.read_stops(town, text))
  if has_sheet(folder, "candidates.csv") {
    town.candidates =
      read_sheet(folder, "candidates.csv", text => sheets.read_candidates(town, text))
  }

  if has_sheet(folder, "ravines.csv") {
    read_sheet(folder, "ravines.csv", text => sheets.add_ravines(edit town, text))
  }

  town
}
