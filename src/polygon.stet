// Outlines as people measure them, in whole millimeters. Everything here is exact.
import json { Json }

// A kilometer either way is more than any hall.
pub type Millimeters = Int where -1_000_000 <= it <= 1_000_000

pub data Point is Json { x: Millimeters, y: Millimeters }

// The corners in order, either way round.
pub type Polygon = List<Point>
  where 3 <= it.size <= 32 and is_simple(it), "needs 3 to 32 corners, and mustn't touch itself"

// Positive if the way from a through b to c turns left, negative if right, and 0 on one line.
fn turn(a: Point, b: Point, c: Point) -> Int {
  (b.x - a.x) * (c.y - a.y) - (b.y - a.y) * (c.x - a.x)
}

fn Point.is_on_side(self, a: Point, b: Point) -> Bool {
  turn(a, b, self) == 0
    and min(a.x, b.x) <= @x <= max(a.x, b.x)
    and min(a.y, b.y) <= @y <= max(a.y, b.y)
}

// Whether the line through a and b has c on one side and d on the other.
fn separates(a: Point, b: Point, c: Point, d: Point) -> Bool {
  turn(a, b, c).sign() * turn(a, b, d).sign() < 0
}

fn is_simple(corners: [Point]) -> Bool {
  for i, a in corners {
    next = (i + 1) % corners.size
    b = corners[next]
    for j, c in corners {
      d = corners[(j + 1) % corners.size]
      if j != i and j != next and c.is_on_side(a, b) { return false }
      if separates(a, b, c, d) and separates(c, d, a, b) { return false }
    }
  }

  true
}

// Whether this is inside the polygon, or at most `reach` from the nearest point of it.
pub fn Point.is_near(self, polygon: Polygon, reach: Size) -> Bool {
  var is_inside = false
  for i, a in polygon {
    b = polygon[(i + 1) % polygon.size]
    if dot(self, a, a) <= reach * reach or @is_beside(a, b, reach) { return true }

    // A ray along the x axis from a point inside crosses an odd number of sides.
    if (a.y > @y) != (b.y > @y) and (turn(a, b, self) > 0) == (b.y > a.y) {
      is_inside = not is_inside
    }
  }

  is_inside
}

// Whether a perpendicular of at most `reach` leads from this to a point between a and b.
fn Point.is_beside(self, a: Point, b: Point, reach: Size) -> Bool {
  length_squared = dot(a, b, b)
  0 <= dot(a, b, self) <= length_squared
    and turn(a, b, self).abs() <= (reach * reach * length_squared).isqrt()
}

// The dot product of the ways from a to b and from a to c.
fn dot(a: Point, b: Point, c: Point) -> Int {
  (b.x - a.x) * (c.x - a.x) + (b.y - a.y) * (c.y - a.y)
}

// Its corners run counterclockwise.
pub fn bounding_box(polygon: Polygon) -> [Point; 4] {
  var low = polygon[0], high = polygon[0]
  for Point { x, y } in polygon {
    low = Point { x: min(low.x, x), y: min(low.y, y) }
    high = Point { x: max(high.x, x), y: max(high.y, y) }
  }

  [low, Point { x: high.x, y: low.y }, high, Point { x: low.x, y: high.y }]
}

// Cuts a polygon into triangles, whose corners run counterclockwise, by clipping one ear at a time.
pub fn triangles(polygon: Polygon) -> List<[Point; 3]> {
  var corners: List<Point> = if double_area(polygon) > 0 {
    copy polygon
  } else {
    polygon.reversed()
  }

  var found = List<[Point; 3]>()
  while corners.size >= 3 {
    tip = find_ear(corners)
    found.push(triangle_at(corners, tip))
    _ = corners.remove(tip)
  }

  found
}

// Negative if the corners run clockwise.
fn double_area(corners: [Point]) -> Int {
  var sum = 0
  for i in 2..corners.size { sum += turn(corners[0], corners[i - 1], corners[i]) }
  sum
}

fn triangle_at(corners: [Point], tip: Size) -> [Point; 3] {
  [corners[(tip - 1).floor_mod(corners.size)], corners[tip], corners[(tip + 1) % corners.size]]
}

fn find_ear(corners: [Point]) -> Size {
  for tip in 0..corners.size {
    [a, b, c] = triangle_at(corners, tip)
    if turn(a, b, c) <= 0 { continue }
    covered = corners.count(p => turn(a, b, p) >= 0 and turn(b, c, p) >= 0 and turn(c, a, p) >= 0)
    if covered == 3 { return tip }
  }

  panic("every simple polygon has an ear")
}
