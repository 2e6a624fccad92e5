fn painted(sketch: Sketch) -> Text {
  var frame = Frame.new((3, 1))
  sketch.paint(edit frame)
  frame.text().trim_end()
}

fn drawn(lines: [(Int, Int, Int, Int, Pen)]) -> Text {
  var sketch = Sketch.new(3, 1)
  for (x, y, to_x, to_y, pen) in lines { sketch.line(Dot { x, y }, Dot { x: to_x, y: to_y }, pen) }
  painted(sketch)
}

test "a line is the same from either end" {
  expect drawn([(0, 0, 3, 3, :dots(:red))]) == "⠑⢄"
  expect drawn([(3, 3, 0, 0, :dots(:red))]) == "⠑⢄"
}

test "a very long line is cut at the edges" {
  far = 1_000_000_000_000
  expect drawn([(-far, 0, far, 0, :dots(:red)), (0, -far, 0, far, :dots(:red))]) == "⡏⠉⠉"
}

test "a symbol hides dots, even ones that are drawn later" {
  expect drawn([(2, 0, 2, 0, :symbol('x', :red)), (0, 0, 5, 0, :dots(:red))]) == "⠉x⠉"
}

test "a backdrop shows only where nothing crosses it" {
  expect drawn([(0, 0, 5, 0, :backdrop('~', :red)), (2, 0, 3, 0, :dots(:red))]) == "~⠉~"
}

test "of an overlay and a symbol, the later one shows" {
  expect drawn([(0, 0, 2, 0, :symbol('#', :red)), (2, 0, 4, 0, :overlay('x', :red))]) == "#xx"
  expect drawn([(2, 0, 4, 0, :overlay('x', :red)), (0, 0, 2, 0, :symbol('#', :red))]) == "##x"
}

test "a line that's kept clear looks as it would with no overlay, whichever comes first" {
  var sketch = Sketch.new(3, 1)
  (start, end, is_overlay_first) = (Dot { x: 0, y: 0 }, Dot { x: 5, y: 0 }, each(true, false))
  sketch.plot(start, :symbol('#', :red))
  if is_overlay_first { sketch.line(start, end, :overlay('x', :red)) }
  sketch.line(start, Dot { x: 3, y: 0 }, :dots(:red), keeps_clear: true)
  if not is_overlay_first { sketch.line(start, end, :overlay('x', :red)) }
  expect painted(sketch) == "#⠉x"
}
