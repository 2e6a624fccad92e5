fn bounds_of(points: [Point]) -> Bounds {
  Bounds.around(points.map(at => Corner { id: "", at, elevation: 0 }))
}

fn is_on_screen(dot: Dot) -> Bool { 0 <= dot.x < 100 and 0 <= dot.y < 80 }

test "the whole map fits until it's zoomed" (a: Point, b: Point, c: Point) {
  camera = Camera.new(bounds_of([a, b, c]), 50, 20, 0, a)
  expect [a, b, c].all(point => is_on_screen(camera.dot(point)))
}

test "the focus stays on the screen at any zoom" (a: Point, b: Point, c: Point, zoom: Zoom) {
  expect is_on_screen(Camera.new(bounds_of([a, b, c]), 50, 20, zoom, a).dot(a))
}

test "north is up, east is right, and a square stays square" {
  (southwest, northeast) = (Point { x: 0, y: 0 }, Point { x: 900, y: 900 })
  camera = Camera.new(bounds_of([southwest, northeast]), 50, 20, 0, southwest)
  expect camera.dot(southwest) == Dot { x: 13, y: 76 }
  expect camera.dot(northeast) == Dot { x: 86, y: 3 }
}

test "a close zoom keeps its focus far from the origin" {
  near = Point { x: -9_999_999_957, y: 7_474_667_391 }
  far = Point { x: -9_999_999_944, y: 7_474_667_401 }
  expect is_on_screen(Camera.new(bounds_of([near, far]), 50, 20, 20, near).dot(near))
}
