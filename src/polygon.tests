import ./samples { points }

test "an outline may be concave, run either way and have a corner in a straight side" {
  corners = points([(0, 0), (2, 0), (4, 0), (4, 2), (2, 2), (2, 4), (0, 4)])
  expect is_simple(corners) and is_simple(corners.reversed())
}

test "an outline can't cross or touch itself, repeat a corner or be flat" {
  expect not is_simple(points([(0, 0), (4, 4), (4, 0), (0, 4)]))
  expect not is_simple(points([(0, 0), (4, 0), (4, 4), (2, 0), (0, 4)]))
  expect not is_simple(points([(0, 0), (4, 0), (4, 4), (0, 0)]))
  expect not is_simple(points([(0, 0), (1, 0), (2, 0)]))
}
