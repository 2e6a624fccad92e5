import unicode
import ./camera { Zoom }
import ./town { Town }
import ./towns { SmallCorner, SmallTown, small_size, stops_at }

fn App.go_to(edit self, corner: Size) {
  @typed = @town.corners[corner].id
  @search()
}

// The map as it is on an 80 by 24 terminal.
fn picture(app: App) -> Frame {
  var frame = Frame.new((52, 21))
  draw(edit frame, app)
  frame
}

// The numbers on the map, above its caption.
fn numbers_in(text: Str) -> Set<Int> {
  above_caption = text.cut_text("├").0
  Set.of(
    unicode.split_where(above_caption, c => not c.is_digit()).filter_map(word => word.to_int())
  )
}

// Each run is some stops on one corner, so that numbers have up to three digits.
type Runs = List<(SmallCorner, u8)> where it.size <= 3

fn town_with(runs: Runs, most_per_run: Size) -> Town {
  corners = runs.flat_map(((corner, count)) => List.filled(1 + count % most_per_run, corner))
  Town { ..SmallTown { ways: [], homes: [], stops: [] }.build(), stops: stops_at(corners) }
}

test "each corner that has stops shows the number of its first, and no other" (
  runs: Runs,
  cursor: SmallCorner,
) {
  town = town_with(runs, most_per_run: 30)
  var app = App.new(town)
  app.go_to(cursor)
  firsts = town.stops.filter_map(stop => town.stops.find_where(each => each.corner == stop.corner))
  expect numbers_in(picture(app).text()) == Set.of(firsts.map(at => at + 1))
}

test "however close the stops are, the cursor's brackets hold just its own stop's number" (
  runs: Runs,
  offsets: [(u8, u8); 4],
  zoom: Zoom,
) {
  // Corners 0 and 2 keep the map wide, and the others huddle within a few cells of its east edge.
  var town = town_with(runs, most_per_run: 256)
  for at, corner in [1, 3, 4, 5] {
    town.corners[corner].at.x = 150_00 - offsets[at].0 % 6 * 2_00
    town.corners[corner].at.y = offsets[at].1 % 3 * 3_00
  }

  var app = App.new(town)
  app.change_zoom(each(0, zoom))
  for corner in 0..small_size {
    app.go_to(corner)
    text = picture(app).text()
    (inside, closed) = (text.cut('[').1 else "").cut(']')
    own = town.stops.find_where(stop => stop.corner == corner)
    expect closed is not none
    expect inside == (own.map(at => "{at + 1}") else " ")
  }
}
