// A map's folder on disk.
import file_trees
import io
import system
import ./plan { Plan }
import ./reach { Minutes }
import ./report { Report }
import ./sheets
import ./town { Town }

pub data Failure { message: Text }

// Passes a sheet's text to `parse`, and adds the sheet's name to whatever that finds wrong.
fn read_sheet<T: Owned>(folder: Path, name: Str, parse: fn(Str) -> T fails sheets.Invalid) -> T {
  text = io.read_text("{folder}/{name}") catch e { fail Failure { message: "{e.unquoted()}" } }
  parse(text) catch e { fail Failure { message: "{name}: {e.message}" } }
}

fn holds(folder: Path, name: Str) -> Bool {
  io.exists("{folder}/{name}") catch e { fail Failure { message: "{e.unquoted()}" } }
}

pub fn load_town(folder: Path) -> Town {
  var town = read_sheet(folder, "corners.csv", text => sheets.read_corners(text))
  read_sheet(folder, "streets.csv", text => sheets.add_streets(edit town, text))
  read_sheet(folder, "blocks.csv", text => sheets.add_blocks(edit town, text))
  read_sheet(folder, "route.csv", text => sheets.add_route(edit town, text))
  town.stops = read_sheet(folder, "stops.csv", text => sheets.read_stops(town, text))
  if holds(folder, "candidates.csv") {
    town.candidates =
      read_sheet(folder, "candidates.csv", text => sheets.read_candidates(town, text))
  }

  if holds(folder, "ravines.csv") {
    read_sheet(folder, "ravines.csv", text => sheets.add_ravines(edit town, text))
  }

  town
}

// A name that begins with a dot is left for a save that's unfinished.
fn is_proposal_name(name: Str) -> Bool {
  not (name.is_empty() or name.starts_with(".") or name.has('/'))
}

// Saves the plan and its comparison as a new folder, which appears whole or not at all.
pub fn save_proposal(folder: Path, name: Str, town: Town, plan: Plan, limit: Minutes) {
  if not is_proposal_name(name) {
    fail Failure { message: "a name can't be blank, have a slash or begin with a dot" }
  }

  report = Report.new(town, plan, limit)
  files: List<(Str, Text)> = [
    ("stops.csv", sheets.write_stops(town, plan.stops)),
    ("crossings.csv", sheets.write_crossings(town, plan.crossings)),
    ("candidates.csv", sheets.write_stops(town, plan.candidates)),
    ("comparison.txt", report.summary()),
    ("comparison.csv", report.homes_sheet()),
  ]

  proposals: Path = "{folder}/proposals"
  io.make_folders(proposals) catch e { fail Failure { message: "{e.unquoted()}" } }
  if holds(proposals, name) {
    fail Failure { message: "there's already a proposal called {name}" }
  }

  options = system.TreeOptions { max_total_bytes: Size.largest(), mode: 0o666 }
  file_trees.save_tree_with("{proposals}/{name}", options, (edit tree) => {
    for (file, text) in files { tree.add_file(file, add => add(text)) }
  }) catch e {
    fail Failure { message: "{e}" }
  }
}

pub fn proposal_names(folder: Path) -> List<Text> {
  entries = io.list("{folder}/proposals") catch e {
    if e.reason is :missing { return [] }
    fail Failure { message: "{e.unquoted()}" }
  }

  entries
    .filter(entry => entry.stat.kind is :folder and is_proposal_name(entry.name))
    .map(entry => entry.name)
}

pub fn load_proposal(folder: Path, name: Str, town: Town) -> Plan {
  saved: Path = "{folder}/proposals/{name}"
  Plan {
    stops: read_sheet(saved, "stops.csv", text => sheets.read_stops(town, text)),
    crossings: read_sheet(saved, "crossings.csv", text => sheets.read_crossings(town, text)),
    candidates: read_sheet(saved, "candidates.csv", text => sheets.read_candidates(town, text)),
  }
}
