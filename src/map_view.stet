// Draws the map. Where several things fall in one cell, the first of these wins it:
// 1. Text: the cursor, then the stops' numbers, the candidates' marks and the caption.
// 2. Symbols: homes, then the crossing that's being drawn, the way home, the proposal's crossings,
//    and stairs and footbridges on the cursor's walk and then elsewhere.
// 3. The dots of streets, which take the walk's color if it's among them.
// 4. A ravine.
// The one exception is the × of stairs that can't be used, which stays off the cursor's walk (see
// `Scene.pen`). The route's shade lies behind all but text.
import extra/tui { Color, Frame, Style }
import ./app { App }
import ./camera { Camera }
import ./layers
import ./palette
import ./sketch { Dot, Pen, Sketch }
import ./ways { Kind, Way }
import ./wording

const left_out_symbol: Char = '×'

type Scene { app: read App, camera: Camera }

pub fn draw(edit frame: Frame, app: App) {
  focus = app.town.corners[app.cursor].at
  rows_above_scale = max(frame.rows - 1, 0)
  camera = Camera.new(app.bounds, frame.columns, rows_above_scale, app.zoom, focus)
  scene = Scene { app, camera }
  var sketch = Sketch.new(frame.columns, frame.rows)
  scene.draw_route(edit sketch)
  scene.draw_ravines(edit sketch)
  for way in app.town.ways { scene.draw_way(edit sketch, way) }
  scene.draw_walk(edit sketch)
  scene.draw_crossings(edit sketch)
  scene.draw_way_home(edit sketch)
  scene.draw_draft(edit sketch)
  scene.draw_homes(edit sketch)
  sketch.paint(edit frame)
  scene.draw_caption(edit frame)
  scene.draw_stops(edit frame)
  scene.draw_cursor(edit frame)
}

fn Scene.dot(self, corner: Size) -> Dot { @camera.dot(@app.town.corners[corner].at) }

fn Scene.color(self, corner: Size) -> Color { layers.color(@app, corner) }

fn Scene.draw_route(self, edit sketch: Sketch) {
  route = @app.town.route[..]
  for at in 1..route.size {
    sketch.line(@dot(route[at - 1]), @dot(route[at]), :shade(palette.route))
  }
}

fn Scene.draw_ravines(self, edit sketch: Sketch) {
  for _, points in @app.town.ravines {
    for at in 1..points.size {
      sketch.line(
        @camera.dot(points[at - 1]),
        @camera.dot(points[at]),
        :backdrop('░', palette.ravine),
      )
    }
  }
}

// How a connection between these corners looks, or none if it isn't drawn.
fn Scene.pen(self, kind: Kind, ends: (Size, Size), color: Color, is_draft: Bool = false) -> Pen? {
  match kind {
    :street => :dots(color)
    :footbridge => :symbol('#', color)
    :stairs if @app.survey.mode is :with_stairs => :symbol('≡', color)

    // In the step-free view, stairs are crossed out. Once they're finished, that mustn't hide a
    // usable way between the same corners, or the cursor's walk.
    :stairs if is_draft => :symbol(left_out_symbol, palette.gray)
    :stairs if @app.survey.trips.to_bus.network.has_link(ends.0, ends.1) => none
    :stairs => :overlay(left_out_symbol, palette.gray)
  }
}

// Each half takes the color of its own end.
fn Scene.draw_way(self, edit sketch: Sketch, way: Way) {
  middle = @dot(way.from).halfway_to(@dot(way.to))
  for end in [way.from, way.to] {
    pen = @pen(way.kind, (way.from, way.to), @color(end)) else continue
    sketch.line(@dot(end), middle, pen)
  }
}

// The walk from the cursor to its stop.
fn Scene.draw_walk(self, edit sketch: Sketch) {
  for step in @app.survey.trips.to_bus.path(@app.cursor) {
    pen = @pen(step.kind, (step.from, step.to), palette.pink) else continue
    sketch.line(@dot(step.from), @dot(step.to), pen, keeps_clear: true)
  }
}

fn Scene.draw_crossings(self, edit sketch: Sketch) {
  for way in @app.survey.plan.crossings {
    pen = @pen(way.kind, (way.from, way.to), palette.amber) else continue
    sketch.line(@dot(way.from), @dot(way.to), pen)
  }
}

// Only the steps that don't retrace the walk to the bus, so that both walks can be seen.
fn Scene.draw_way_home(self, edit sketch: Sketch) {
  trips = @app.survey.trips
  retraced = Set.of(trips.to_bus.path(@app.cursor).map(step => (step.to, step.from, step.kind)))
  for step in trips.path_home(@app.cursor) {
    if retraced.has((step.from, step.to, step.kind)) { continue }
    sketch.line(@dot(step.from), @dot(step.to), :symbol(palette.way_home_symbol, palette.teal))
  }
}

fn Scene.draw_draft(self, edit sketch: Sketch) {
  draft = @app.draft_crossing() else return
  pen = @pen(draft.kind, (draft.from, draft.to), palette.pink, is_draft: true) else return
  sketch.line(@dot(draft.from), @dot(draft.to), pen)
}

fn Scene.home_symbol(self, corner: Size) -> Char {
  if @app.survey.is_marked_too_far_home(corner) { return palette.too_far_home_symbol }
  palette.change_symbol(@app.survey.change_at(corner))
}

// A home is drawn at its corner, where a candidate's mark hides it. But one that's too far home
// moves a cell to the right of that mark.
fn Scene.home_dot(self, corner: Size) -> Dot {
  is_beside_candidate = @app.survey.is_marked_too_far_home(corner)
    and @app.survey.plan.candidates.any(candidate => candidate.corner == corner)
  if is_beside_candidate { @dot(corner).in_next_cell() } else { @dot(corner) }
}

// Where homes share a cell, a later symbol covers an earlier one, so no other home hides a loss. A
// candidate's mark or a stop's number still can.
const home_symbols = [
  palette.change_symbol(:stays_out),
  palette.too_far_home_symbol,
  palette.change_symbol(:stays_in),
  palette.change_symbol(:gains),
  palette.change_symbol(:loses),
]

fn Scene.draw_homes(self, edit sketch: Sketch) {
  symbols = @app.town.homes.map(home => @home_symbol(home.corner))
  for symbol in home_symbols {
    for at, home in @app.town.homes {
      if symbols[at] != symbol or home.residents == 0 { continue }
      sketch.plot(@home_dot(home.corner), :symbol(symbol, @color(home.corner)))
    }
  }
}

fn Scene.label(self, edit frame: Frame, corner: Size, text: Str, style: Style) {
  (column, row) = @dot(corner).cell()
  frame.put(column, row, text, style)
}

// Some cells that are side by side.
data Span { column: Int, row: Int, width: Int }

fn Span.overlaps(self, other: Span) -> Bool {
  @row == other.row and @column < other.column + other.width and other.column < @column + @width
}

fn Scene.span(self, corner: Size, width: Int) -> Span {
  (column, row) = @dot(corner).cell()
  Span { column, row, width }
}

// The cells from a corner to its home.
fn Scene.home_span(self, corner: Size) -> Span {
  (first, last) = (@dot(corner).cell().0, @home_dot(corner).cell().0)
  @span(corner, last - first + 1)
}

fn stop_label(number: Size) -> Text { "{number + 1}" }

// The cells between the cursor's brackets. A long number moves in from the edge, which would cut
// it.
fn Scene.cursor_span(self, columns: Size) -> Span {
  number = @app.survey.plan.stop_at(@app.cursor) else return @home_span(@app.cursor)
  span = @span(@app.cursor, stop_label(number).size)
  Span { ..span, column: min(span.column, columns - 1 - span.width) }
}

// A corner has the number of its first stop. What's between the brackets is left to `draw_cursor`.
fn Scene.draw_stops(self, edit frame: Frame) {
  for candidate in @app.survey.plan.candidates {
    @label(edit frame, candidate.corner, "◇", Style { color: palette.amber, bold: true })
  }

  bracketed = @cursor_span(frame.columns)
  var numbered = Set<Size>()
  for number, stop in @app.survey.plan.stops {
    if numbered.has(stop.corner) { continue }
    numbered.add(stop.corner)
    text = stop_label(number)
    if @span(stop.corner, text.size).overlaps(bracketed) { continue }
    @label(edit frame, stop.corner, text, palette.stop_style)
  }
}

fn Scene.draw_cursor(self, edit frame: Frame) {
  Span { column, row, width } = @cursor_span(frame.columns)
  if @app.survey.plan.stop_at(@app.cursor) is some(number) {
    frame.put(column, row, stop_label(number), palette.stop_style)
  }

  frame.put(column - 1, row, "[", palette.cursor_style)
  frame.put(column + width, row, "]", palette.cursor_style)
}

// The scale, which counting is on, and how the way home is drawn.
fn Scene.draw_caption(self, edit frame: Frame) {
  scale = "├─────────┤ {wording.metres(@camera.centimetres(20))}  "
  counting = "Counting {@app.survey.counting.title} "
  frame.put(0, frame.rows - 1, scale, Style { color: palette.gray })
  frame.append(counting, Style { bold: true })
  if @app.survey.counting is :both_ways {
    frame.append(" {palette.way_home_symbol} way home ", Style { color: palette.teal })
  }
}
