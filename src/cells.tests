import vectors { vec3 }

test "removing a cell uncovers its points, and leaves the other cells in order" {
  points = [vec3(5.5, 0.0, 0.0), vec3(0.25, 0.0, 0.0), vec3(0.75, 0.0, 0.0), vec3(-2.0, 0.0, 0.0)]
  var cells = Cells.new(points, 1.0)
  cells.remove([vec3(0.5, 0.0, 0.0)])
  expect cells.means() == [points[0], points[3]]
  expect points.map(point => cells.covers(point)) == [true, false, false, true]
}

test "a cell is removed even if its mean rounds into the next one" {
  point = vec3(0.7, 0.0, 0.0)
  var cells = Cells.new([point; 3], 0.7)
  expect not cells.covers(cells.means()[0])
  cells.remove(cells.means())
  expect not cells.covers(point)
}
