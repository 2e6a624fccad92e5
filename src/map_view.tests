import unicode
import ./camera { Zoom }
import ./plan { Plan }
import ./town { Town }
import ./towns { SmallCorner, SmallTown, small_size, stops_at }

fn App.go_to(edit self, corner: Size) {
  @typed = @town.corners[corner].id
  @search()
}

// The map as it is on an 80 by 24 terminal.
fn picture(app: App) -> Frame {
  var frame = Frame.new((52, 21))
  draw(edit frame, app)
  frame
}

// The numbers on the map, above its caption.
fn numbers_in(text: Str) -> Set<Int> {
  above_caption = text.cut_text("├").0
  Set.of(
    unicode.split_where(above_caption, c => not c.is_digit()).filter_map(word => word.to_int())
  )
}

// Each run is some stops on one corner, so that numbers have up to three digits.
type Runs = List<(SmallCorner, u8)> where it.size <= 3

fn town_with(runs: Runs, most_per_run: Size) -> Town {
  corners = runs.flat_map(((corner, count)) => List.filled(1 + count % most_per_run, corner))
  Town { ..SmallTown { ways: [], homes: [], stops: [] }.build(), stops: stops_at(corners) }
}

test "each corner that has stops shows the number of its first, and no other" (
  runs: Runs,
  cursor: SmallCorner,
) {
  town = town_with(runs, most_per_run: 30)
  var app = App.new(town)
  app.go_to(cursor)
  firsts = town.stops.filter_map(stop => town.stops.find_where(each => each.corner == stop.corner))
  expect numbers_in(picture(app).text()) == Set.of(firsts.map(at => at + 1))
}

test "however close the stops are, the cursor's brackets hold just its own stop's number" (
  runs: Runs,
  offsets: [(u8, u8); 4],
  zoom: Zoom,
) {
  // Corners 0 and 2 keep the map wide, and the others huddle within a few cells of its east edge.
  var town = town_with(runs, most_per_run: 256)
  for at, corner in [1, 3, 4, 5] {
    town.corners[corner].at.x = 150_00 - offsets[at].0 % 6 * 2_00
    town.corners[corner].at.y = offsets[at].1 % 3 * 3_00
  }

  var app = App.new(town)
  app.change_zoom(each(0, zoom))
  for corner in 0..small_size {
    app.go_to(corner)
    text = picture(app).text()
    (inside, closed) = (text.cut('[').1 else "").cut(']')
    own = town.stops.find_where(stop => stop.corner == corner)
    expect closed is not none
    expect inside == (own.map(at => "{at + 1}") else " ")
  }
}

data Drawn { from: SmallCorner, to: SmallCorner, kind: Kind, is_proposed: Bool }

fn Drawn.has_ends(self, one: Size, other: Size) -> Bool {
  (@from == one and @to == other) or (@from == other and @to == one)
}

// The step-free view of a small town with one stop, at corner 0.
data StepFree { cursor: SmallCorner, zoom: u8, is_both_ways: Bool }

fn StepFree.app(self, drawn: [Drawn]) -> App {
  var town = SmallTown { ways: [], homes: [], stops: [0] }.build(), plan = Plan.today(town)
  for each in drawn {
    way = Way.straight(town.corners, each.from, each.to, each.kind)
    if each.is_proposed { plan.crossings.push(way) } else { town.ways.push(way) }
  }

  var app = App.new(town)
  app.open("drawn", plan)
  app.toggle_step_free()
  if @is_both_ways { app.toggle_counting() }
  app.change_zoom(@zoom % 4)
  app.go_to(@cursor)
  app
}

// Each cell's symbol and style.
fn cells(app: App) -> List<(Char, Style)> {
  picture(app).runs().flat_map(runs => {
    var row = runs.flat_map(run => run.text.char_list().map(symbol => (symbol, run.style)))
    row.grow_to(52, (' ', Style {}))
    row
  })
}

test "in the step-free view, × marks the stairs, but never the walk or what's beside them" (
  generated: [Drawn; 10],
  view: StepFree,
) {
  drawn = generated.filter(each => each.from != each.to)
  usable = drawn.filter(each => each.kind is not :stairs)
  lone_stairs = drawn.filter(each => not usable.any(other => other.has_ends(each.from, each.to)))
  app = view.app(drawn)
  shown = cells(app)
  expect shown == cells(view.app(drawn.filter(each => usable.has(each) or lone_stairs.has(each))))

  trips = app.survey.trips
  steps = trips.to_bus.path(view.cursor) + trips.path_home(view.cursor)

  // These are put on today's map, since a proposal's crossing is amber even where it's walked.
  walked = usable
    .filter(each => steps.any(step => step.kind == each.kind and each.has_ends(step.from, step.to)))
    .map(each => Drawn { ..each, is_proposed: false })
  (walk_alone, stairs_alone) = (cells(view.app(walked)), cells(view.app(lone_stairs)))
  for at, without_stairs in cells(view.app(usable)) {
    if [palette.pink, palette.teal].has(walk_alone[at].1.color) {
      expect shown[at] == without_stairs
    }

    if without_stairs.0 == ' ' { expect shown[at] == stairs_alone[at] }
  }
}
