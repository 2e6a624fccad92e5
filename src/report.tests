import ./towns { east_rim, ravine_town, slope_town, west_rim }
import ./ways { Way }

// The stop moves across the ravine, and new stairs lead to it.
fn moved_with_stairs(town: Town) -> Plan {
  Plan {
    stops: [Stop { name: "Orilla", corner: east_rim }],
    crossings: [Way.straight(town.corners, west_rim, east_rim, :stairs)],
  }
}

test "the summary shows a loss that only the step-free view has" {
  town = ravine_town()
  plan = moved_with_stairs(town)
  expect Report.new(town, plan, 5).summary() == """
    Residents within 5 min, to the bus    With stairs  Step-free
      Today                                  107  72%   100  68%
      Proposal                               147 100%    40  27%
      Gain the bus                                +40        +40
      Lose the bus                                  0       -100

    Of all 147 residents, to the bus
      Walk less                                    40         40
      Walk more                                   107        100
      No path today                                 0          7
      No path in the proposal                       0          7

    Residents within 5 min, both ways     With stairs  Step-free
      Today                                  107  72%   100  68%
      Proposal                               147 100%    40  27%
      Gain the bus                                +40        +40
      Lose the bus                                  0       -100

    Of all 147 residents, both ways
      Walk less                                    40         40
      Walk more                                   107        100
      Too far home today                            0          0
      Too far home in the proposal                  0          0

    Today's stops, to the bus             With stairs  Step-free
      Mercado (west_rim)                          107        100

    Proposed stops, to the bus            With stairs  Step-free
      Orilla (east_rim)                           147         40

    Board at today's stops, both ways     With stairs  Step-free
      Mercado (west_rim)                          107        100

    Get off at today's stops, both ways   With stairs  Step-free
      Mercado (west_rim)                          107        100

    Board at proposed stops, both ways    With stairs  Step-free
      Orilla (east_rim)                           147         40

    Get off at proposed stops, both ways  With stairs  Step-free
      Orilla (east_rim)                           147         40

    Proposed crossings
      stairs from west_rim to east_rim: 50 m, slope 0%

    """
}

test "the sheet has each home's walk in both views" {
  town = ravine_town()
  plan = moved_with_stairs(town)
  expect Report.new(town, plan, 5).homes_sheet().lines()[1..] == [
    "with_stairs,w,west_rim,100,Mercado,0,Orilla,80,stays_in,west_rim,east_rim"
      + ",0,west_rim,80,east_rim,stays_in",
    "with_stairs,e,east_rim,40,Mercado,1000,Orilla,0,gains,west_rim,east_rim"
      + ",1000,west_rim,0,east_rim,gains",
    "with_stairs,h,hilltop,7,Mercado,110,Orilla,190,stays_in,west_rim,east_rim"
      + ",200,west_rim,280,east_rim,stays_in",
    "step_free,w,west_rim,100,Mercado,0,Orilla,1000,loses,west_rim,east_rim"
      + ",0,west_rim,1000,east_rim,loses",
    "step_free,e,east_rim,40,Mercado,1000,Orilla,0,gains,west_rim,east_rim"
      + ",1000,west_rim,0,east_rim,gains",
    "step_free,h,hilltop,7,,,,,stays_out,,,,,,,stays_out",
  ]
}

test "the sheet's columns for the way home come last" {
  (town, plan) = (ravine_town(), Plan { stops: [] })
  sheet = Report.new(town, plan, 5).homes_sheet()
  expect sheet.starts_with("\u{feff}")
  expect sheet.lines()[0]
    == "view,block,corner,residents,stop_today,seconds_today,stop_proposed,seconds_proposed"
      + ",change,stop_corner_today,stop_corner_proposed,home_seconds_today,home_stop_corner_today"
      + ",home_seconds_proposed,home_stop_corner_proposed,change_both_ways"
}

test "a home that only stairs lead to has no way home in the step-free view" {
  town = slope_town(:stairs)
  plan = Plan.today(town)
  expect Report.new(town, plan, 5).homes_sheet().lines()[1..] == [
    "with_stairs,b,B,10,Abajo,270,Abajo,270,stays_in,A,A,420,A,420,A,stays_out",
    "step_free,b,B,10,,,,,stays_out,,,,,,,stays_out",
  ]
}

test "the sheet puts a ' before just the ids that a spreadsheet could run as a formula" {
  (id, written) = each(
    ("-3_4", "'-3_4"),
    ("-3-4", "'-3-4"),
    ("+A", "'+A"),
    ("+52-55", "'+52-55"),
    ("'=1", "''=1"),
    ("=1", "'=1"),
    ("@26", "'@26"),
    ("a;=1", "a;'=1"),
    ("-101", "-101"),
    ("+52 55 1234 5678", "+52 55 1234 5678"),
    ("3-4", "3-4"),
    ("007", "007"),
  )
  var town = ravine_town()
  (town.corners[west_rim].id, town.homes[0].block, town.stops[0].name) = (id, id, id)
  plan = Plan.today(town)
  row = csv.rows(Report.new(town, plan, 5).homes_sheet(), ',')[1]
  expect [1, 2, 4, 9].all(column => row[column] == written)
}
