import ./samples { points }

test "an outline may be concave, run either way and have a corner in a straight side" {
  corners = points([(0, 0), (2, 0), (4, 0), (4, 2), (2, 2), (2, 4), (0, 4)])
  expect is_simple(corners) and is_simple(corners.reversed())
}

test "an outline can't cross or touch itself, repeat a corner or be flat" {
  expect not is_simple(points([(0, 0), (4, 4), (4, 0), (0, 4)]))
  expect not is_simple(points([(0, 0), (4, 0), (4, 4), (2, 0), (0, 4)]))
  expect not is_simple(points([(0, 0), (4, 0), (4, 4), (0, 0)]))
  expect not is_simple(points([(0, 0), (1, 0), (2, 0)]))
}

type GridLine = Int where 0 <= it <= 5

// A small grid puts many corners in line with each other.
test "the triangles of any outline add up to its area" (wanted: List<(GridLine, GridLine, u8)>) {
  var corners = points([(1, 1), (4, 1), (2, 3)])
  for (x, y, index) in wanted {
    var grown = copy corners
    grown.insert(Int(index) % corners.size, Point { x, y })
    if not is_simple(grown) or grown.size > 32 { continue }
    corners = grown
    areas = triangles(corners).map(triangle => double_area(triangle))
    expect areas.all(area => area > 0) and areas.sum() == double_area(corners).abs()
  }
}
