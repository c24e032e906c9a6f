import vectors { vec2 }
import ./samples { points }

test "an outline may be concave, run either way and have a corner in a straight side" {
  corners = points([(0, 0), (2, 0), (4, 0), (4, 2), (2, 2), (2, 4), (0, 4)])
  expect is_simple(corners) and is_simple(corners.reversed())
}

test "an outline can't cross or touch itself, repeat a corner or be flat" {
  expect not is_simple(points([(0, 0), (4, 4), (4, 0), (0, 4)]))
  expect not is_simple(points([(0, 0), (4, 0), (4, 4), (2, 0), (0, 4)]))
  expect not is_simple(points([(0, 0), (4, 0), (4, 4), (0, 0)]))
  expect not is_simple(points([(0, 0), (1, 0), (2, 0)]))
}

type GridLine = Int where 0 <= it <= 5

// A triangle, as it grows by each of these corners that fits. A small grid puts many corners in
// line with each other.
fn outlines_from(wanted: [(GridLine, GridLine, u8)]) -> List<List<Point>> {
  var corners = points([(1, 1), (4, 1), (2, 3)]), outlines = List<List<Point>>()
  for (x, y, index) in wanted {
    var grown = copy corners
    grown.insert(Int(index) % corners.size, Point { x, y })
    if not is_simple(grown) or grown.size > 32 { continue }
    corners = grown
    outlines.push(corners)
  }

  outlines
}

test "the triangles of any outline add up to its area" (wanted: List<(GridLine, GridLine, u8)>) {
  for corners in outlines_from(wanted) {
    areas = triangles(corners).map(triangle => double_area(triangle))
    expect areas.all(area => area > 0) and areas.sum() == double_area(corners).abs()
  }
}

fn distance_to_triangle(point: Point, triangle: [Point; 3]) -> F64 {
  corners = triangle.map(corner => vec2(F64(corner.x - point.x), F64(corner.y - point.y)))
  sides = List.filled_by(3, i => (corners[i], corners[(i + 1) % 3]))
  if sides.all(((from, to)) => from.cross(to) >= 0) { return 0 }
  distances = sides.map(((from, to)) => {
    from.mix(to, (from.dot(from - to) / (to - from).length_squared()).clamp(0, 1)).length()
  })

  distances.sorted_by(distance => distance)[0]
}

test "a point is near an outline just if it's near one of its triangles" (
  wanted: List<(GridLine, GridLine, u8)>,
) {
  corners = outlines_from(wanted).last() else return
  outline: Polygon = corners.map(corner => Point { x: corner.x * 12, y: corner.y * 16 })
  (reversed, parts) = (Polygon(outline.reversed()), triangles(outline))
  for x in -6..=66 by 3 {
    for y in -6..=86 {
      point = Point { x, y }
      is_near = parts.any(part => distance_to_triangle(point, part) < 5.000_000_001)
      expect point.is_near(outline, 5) == is_near and point.is_near(reversed, 5) == is_near
    }
  }
}

test "the distance to a corner or a slanting side is exact, even at the largest size" {
  outline: Polygon = points([(-1_000_000, -1_000_000), (999_900, -1_000_000), (999_900, 999_900)])
  expect points([(0, 141), (999_960, 999_980)]).all(point => point.is_near(outline, 100))
  expect not points([(0, 142), (999_901, 1_000_000), (-1_000_000, 1_000_000)])
    .any(point => point.is_near(outline, 100))
}
