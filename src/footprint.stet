// The floor that something covers. Joined modules touch, and measurements are rounded, so what
// matters isn't whether two things meet, but how far one presses into the other.
import vectors { Vec2, vec2 }
import ./polygon { Point, Polygon }
import ./pose { Pose }

type Vector = Vec2<F64>

fn vector_of(point: Point) -> Vector { vec2(F64(point.x), F64(point.y)) }

// The corners run counterclockwise, and `outward[i]` is the unit normal of the side after corner i.
type Convex<n> { corners: [Vector; n], outward: [Vector; n] }

fn convex<n>(corners: [Vector; n]) -> Convex<n> {
  var outward = corners
  for i in 0..n {
    side = corners[i] - corners[(i + 1) % n]
    outward[i] = side.perpendicular() / side.length()
  }

  Convex { corners, outward }
}

// Whether `other` reaches more than `depth` past each of this shape's sides.
fn Convex.is_entered_by(self, other: Convex<n>, depth: F64) -> Bool {
  every i in 0..n {
    other.corners.any(corner => (@corners[i] - corner).dot(@outward[i]) > depth)
  }
}

// Whether one would have to move more than `depth` to clear the other.
fn Convex.overlaps(self, other: Convex<n>, depth: F64) -> Bool {
  @is_entered_by(other, depth) and other.is_entered_by(self, depth)
}

fn center(triangle: Convex<3>) -> Vector {
  [a, b, c] = triangle.corners
  (a + b + c) / 3
}

// The bounding box turns with the shape, so it also tells apart lines that run side by side at an
// angle.
pub type Footprint { outline: List<Vector>, triangles: List<Convex<3>>, bounds: Convex<4> }

// With no pose, the shape is already in the hall's coordinates.
pub fn Footprint.new(
  shape: Polygon,
  pose: Pose = Pose { at: Vec2.zero(), heading: 0 },
) -> Footprint {
  outline = shape.map(corner => pose.point(vector_of(corner)))
  triangles = polygon.triangles(shape).map(corners => placed(corners, pose))
  Footprint { outline, triangles, bounds: placed(polygon.bounding_box(shape), pose) }
}

fn placed<n>(corners: [Point; n], pose: Pose) -> Convex<n> {
  var in_hall = [pose.at; n]
  for i, corner in corners { in_hall[i] = pose.point(vector_of(corner)) }
  convex(in_hall)
}

pub fn Footprint.overlaps(self, other: Footprint, depth: F64) -> Bool {
  @bounds.overlaps(other.bounds, depth)
    and @triangles.any(mine => other.triangles.any(theirs => mine.overlaps(theirs, depth)))
}

// Whether this goes more than `depth` into or beyond a wall of the room.
pub fn Footprint.leaves(self, room: Footprint, depth: F64) -> Bool {
  walls = room.sides()

  // A wall may run just between two triangles, and cut neither, so their centers are tried too.
  for point in @outline + @triangles.map(center) {
    if not encloses(walls, point) and walls.all(wall => wall.distance_to(point) > depth) {
      return true
    }
  }

  walls.any(wall => {
    flat = convex([wall.from, wall.from.mix(wall.to, 0.5), wall.to])
    @triangles.any(triangle => flat.overlaps(triangle, depth))
  })
}

type Side { from: Vector, to: Vector }

fn Footprint.sides(self) -> List<Side> {
  List.filled_by(@outline.size, i => Side {
    from: @outline[i],
    to: @outline[(i + 1) % @outline.size],
  })
}

fn Side.distance_to(self, point: Vector) -> F64 {
  along = @to - @from
  nearest = @from + along * ((point - @from).dot(along) / along.length_squared()).clamp(0, 1)
  (point - nearest).length()
}

// A ray from a point inside crosses the walls an odd number of times.
fn encloses(walls: [Side], point: Vector) -> Bool {
  crossings = walls.count((Side { from, to }) => {
    (from.y > point.y) != (to.y > point.y)
      and point.x < from.x + (to.x - from.x) * (point.y - from.y) / (to.y - from.y)
  })

  crossings % 2 == 1
}
