import ./dig_site { centered_grid }

// Points on the plane z = x / 2, in `columns` lines that run along y.
fn ramp(columns: Size, column_gap: F64, rows: Size, row_gap: F64) -> List<Vector> {
  List.filled_by(columns * rows, i => {
    x = F64(i % columns) * column_gap
    vec3(x, F64(i / columns) * row_gap, x / 2.0)
  })
}

fn lies_on_ramp(patch: Patch) -> Bool {
  patch.radius > 0.0 and patch.normal.cross(vec3(-1.0, 0.0, 2.0)).length() < 1e-9
}

test "every patch of a ramp lies along it" {
  surface = Surface.new(ramp(10, 1.0, 10, 1.0), 0.5)
  expect surface.patches.size == 100
  expect surface.patches.all(lies_on_ramp)
}

test "patches reach across scan lines that are far apart" {
  expect Surface.new(ramp(5, 12.0, 80, 1.0), 0.5).patches.count(lies_on_ramp) >= 300
}

test "the points in one cell become one patch, at their mean" {
  points = [vec3(-0.0, 0.25, 0.5), vec3(0.5, 0.75, 0.5), vec3(-0.25, 0.25, 0.5)]
  centers = Surface.new(points, 1.0).patches.map(patch => patch.center)
  expect centers.sorted_by(center => center.x) == [vec3(-0.25, 0.25, 0.5), vec3(0.25, 0.5, 0.5)]
}

test "a single point or a wire has no surface" {
  surface = Surface.new(ramp(1, 1.0, each(1, 2, 100), 1.0), 0.5)
  expect surface.patches.all(patch => patch.radius == 0.0)
}

test "the distance to a patch is to its face, or else to its rim" {
  patch = Patch { center: vec3(1.0, 1.0, 1.0), normal: vec3(0.0, 0.0, 1.0), radius: 2.0 }
  expect patch.distance_to(vec3(2.0, 2.0, -3.0)) == 4.0
  expect patch.distance_to(vec3(6.0, 1.0, 5.0)) == 5.0
}

test "ground counts by its area up to a spacing of ten cells, and past that by its points" {
  (spacing, area) = each((2.0, 4.0), (5.0, 25.0), (9.0, 81.0), (30.0, 100.0))
  tree = KdTree.new(centered_grid(4.0 * spacing, spacing))
  expect Fit.around(tree, Vector.zero(), 1.0).area.is_near(area, 0.05 * area)
}

test "patches reach across scan lines that fill four cells side by side" {
  lines = ramp(5, 10.0, 80, 1.0).flat_map(point => {
    List.filled_by(4, i => point + vec3(F64(i % 2) - 0.5, 0.0, F64(i / 2) - 0.5) * 0.1)
  })

  surface = Surface.new(lines, 1.0)
  expect surface.patches.size == 1600
  expect surface.patches.all(patch => patch.radius > 10.0)
}
