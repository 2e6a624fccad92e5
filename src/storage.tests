import sim
import system { FakeDisk }
import tasks
import unix { FakeProcess }
import ./town { Stop }
import ./ways { Kind, Way }
import ./towns { east_rim, ravine_town, stops_at, west_foot, west_rim }

with Fs, Disk, FileInfo, FileControl = FakeDisk.new(), Process = FakeProcess.new()

// Returns whether the save succeeded.
fn save_stop_at(corner: Size, name: Str = "a") -> Bool {
  save_proposal("map", name, ravine_town(), Plan { stops: stops_at([corner]) }, 5) catch _ {
    return false
  }

  true
}

fn saved_files(name: Str) -> Map<Text, List<u8>> {
  var files = Map<Text, List<u8>>()
  for path, bytes in Fs.files {
    files[path.strip_prefix("map/proposals/{name}/") else continue] = bytes
  }

  files
}

test "a proposal never replaces another" {
  expect save_stop_at(east_rim)
  first = saved_files("a")
  expect first.size == 5 and first["stops.csv"] == "name,corner\n1,east_rim\n"
  expect not save_stop_at(west_foot) and saved_files("a") == first
}

test "a name can't lead out of the proposals' folder, or hide in it" {
  expect not save_stop_at(east_rim, each("", "..", "../a", "a/b", ".a")) and Fs.files.is_empty()
}

test "of two planners who save under one name at once, one succeeds" {
  corners = [east_rim, west_foot]
  saved = simulate(only: [], () => tasks.map(corners, corner => save_stop_at(corner)))
  expect saved[0] != saved[1]
  expect save_stop_at(corners[if saved[0] { 0 } else { 1 }], "winner")
  expect saved_files("a") == saved_files("winner")
}

test "whatever fails, a proposal is whole or missing, and whole if its save succeeded" {
  expect save_stop_at(east_rim, "whole")
  has_succeeded = simulate(() => sim.with_crashes(() => save_stop_at(east_rim)))
  Disk.restart(Sim.below(9))
  expect saved_files("a") == saved_files("whole")
    or (saved_files("a").is_empty() and not has_succeeded)

  // What an unfinished save leaves behind isn't offered as a proposal, and doesn't block its name.
  if saved_files("a").is_empty() {
    expect proposal_names("map") == ["whole"]
    expect save_stop_at(east_rim) and saved_files("a") == saved_files("whole")
  }

  expect proposal_names("map") == ["a", "whole"]
}

test "whatever fails, a proposal that's already saved stays as it is" {
  expect save_stop_at(east_rim)
  first = saved_files("a")
  has_succeeded = simulate(() => sim.with_crashes(() => save_stop_at(west_foot)))
  Disk.restart(Sim.below(9))
  expect not has_succeeded and saved_files("a") == first
}

test "an opened crossing is the straight line between its corners as they are now" {
  var town = ravine_town()
  bridge = Way.straight(town.corners, west_rim, east_rim, :footbridge)
  save_proposal("map", "a", town, Plan.today(town).with_crossing(bridge), 5)
  width = each(20_00, 51_00, 90_00)
  town.corners[east_rim].at.x = width
  expect load_proposal("map", "a", town).crossings == [Way { ..bridge, length: width }]
}

type RouteCorner = Size where it < 4

test "a proposal opens as it was saved" (
  corners: List<RouteCorner>,
  drawn: List<(RouteCorner, RouteCorner, Kind)>,
) {
  town = ravine_town()
  stops = corners.map(corner => Stop { name: `="El Peñón", 2`, corner })
  crossings = drawn
    .filter(((from, to, _)) => from != to)
    .map(((from, to, kind)) => Way.straight(town.corners, from, to, kind))
  plan = Plan { stops, crossings, candidates: stops.first_items(2) }
  save_proposal("map", "a", town, plan, 5)
  expect proposal_names("map") == ["a"] and load_proposal("map", "a", town) == plan
}
