// Draws the map. What's drawn later covers what was drawn before, so what matters most comes last.
import extra/tui { Color, Frame, Style }
import ./app { App }
import ./camera { Camera }
import ./layers
import ./palette
import ./reach { Change }
import ./sketch { Dot, Pen, Sketch }
import ./ways { Kind, Way }
import ./wording

type Scene { app: read App, camera: Camera }

pub fn draw(edit frame: Frame, app: App) {
  focus = app.town.corners[app.cursor].at
  rows_above_scale = max(frame.rows - 1, 0)
  camera = Camera.new(app.bounds, frame.columns, rows_above_scale, app.zoom, focus)
  scene = Scene { app, camera }
  var sketch = Sketch.new(frame.columns, frame.rows)
  scene.draw_route(edit sketch)
  scene.draw_ravines(edit sketch)
  for way in app.town.ways { scene.draw_way(edit sketch, way) }
  scene.draw_walk(edit sketch)
  scene.draw_crossings(edit sketch)
  scene.draw_homes(edit sketch)
  sketch.paint(edit frame)
  scene.draw_caption(edit frame)
  scene.draw_stops(edit frame)
  scene.draw_cursor(edit frame)
}

fn Scene.dot(self, corner: Size) -> Dot { @camera.dot(@app.town.corners[corner].at) }

fn Scene.color(self, corner: Size) -> Color { layers.color(@app, corner) }

fn Scene.draw_route(self, edit sketch: Sketch) {
  route = @app.town.route[..]
  for at in 1..route.size {
    sketch.line(@dot(route[at - 1]), @dot(route[at]), :shade(palette.route))
  }
}

fn Scene.draw_ravines(self, edit sketch: Sketch) {
  for _, points in @app.town.ravines {
    for at in 1..points.size {
      sketch.line(
        @camera.dot(points[at - 1]),
        @camera.dot(points[at]),
        :backdrop('░', palette.ravine),
      )
    }
  }
}

fn Scene.pen(self, kind: Kind, color: Color) -> Pen {
  match kind {
    :street => :dots(color)
    :footbridge => :symbol('#', color)
    :stairs if @app.survey.mode is :step_free => :symbol('×', palette.gray)
    :stairs => :symbol('≡', color)
  }
}

// Each half takes the color of its own end.
fn Scene.draw_way(self, edit sketch: Sketch, way: Way) {
  middle = @dot(way.from).halfway_to(@dot(way.to))
  for end in [way.from, way.to] { sketch.line(@dot(end), middle, @pen(way.kind, @color(end))) }
}

// The walk from the cursor to its stop.
fn Scene.draw_walk(self, edit sketch: Sketch) {
  for step in @app.survey.trips.to_bus.path(@app.cursor) {
    sketch.line(@dot(step.from), @dot(step.to), @pen(step.kind, palette.pink))
  }
}

fn Scene.draw_crossings(self, edit sketch: Sketch) {
  for way in @app.survey.plan.crossings {
    sketch.line(@dot(way.from), @dot(way.to), @pen(way.kind, palette.amber))
  }

  if @app.draft_crossing() is some(draft) {
    sketch.line(@dot(draft.from), @dot(draft.to), @pen(draft.kind, palette.pink))
  }
}

// Where many homes share a cell, a loss is never hidden by the others.
fn Scene.draw_homes(self, edit sketch: Sketch) {
  for change in [Change.stays_out, :stays_in, :gains, :loses] {
    for home in @app.town.homes {
      if home.residents > 0 and @app.survey.change_at(home.corner) == change {
        sketch.plot(@dot(home.corner), :symbol(palette.change_symbol(change), @color(home.corner)))
      }
    }
  }
}

fn Scene.label(self, edit frame: Frame, corner: Size, text: Str, style: Style) {
  (column, row) = @dot(corner).cell()
  frame.put(column, row, text, style)
}

fn Scene.draw_stops(self, edit frame: Frame) {
  for candidate in @app.survey.plan.candidates {
    @label(edit frame, candidate.corner, "◇", Style { color: palette.amber, bold: true })
  }

  for number, stop in @app.survey.plan.stops {
    @label(edit frame, stop.corner, "{number + 1}", palette.stop_style)
  }
}

fn Scene.draw_cursor(self, edit frame: Frame) {
  (column, row) = @dot(@app.cursor).cell()
  width = if @app.survey.plan.stop_at(@app.cursor) is some(number) {
    "{number + 1}".size
  } else {
    1
  }

  frame.put(column - 1, row, "[", palette.cursor_style)
  frame.put(column + width, row, "]", palette.cursor_style)
}

// The scale, and which counting is on.
fn Scene.draw_caption(self, edit frame: Frame) {
  scale = "├─────────┤ {wording.metres(@camera.centimetres(20))}  "
  counting = "Counting {@app.survey.counting.title} "
  frame.put(0, frame.rows - 1, scale, Style { color: palette.gray })
  frame.put(scale.char_count(), frame.rows - 1, counting, Style { bold: true })
}
