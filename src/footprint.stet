// The floor that something covers. Joined modules touch, and measurements are rounded, so what
// matters isn't whether two things meet, but how far one presses into the other.
import vectors { Vec2, vec2 }
import ./polygon { Point, Polygon }
import ./pose { Pose }

type Vector = Vec2<F64>

fn vector_of(point: Point) -> Vector { vec2(F64(point.x), F64(point.y)) }

// The corners run counterclockwise, and `outward[i]` is the unit normal of the side after corner i.
type Convex<n> { corners: [Vector; n], outward: [Vector; n] }

fn convex<n>(corners: [Vector; n]) -> Convex<n> {
  var outward = corners
  for i in 0..n {
    side = corners[i] - corners[(i + 1) % n]
    outward[i] = side.perpendicular() / side.length()
  }

  Convex { corners, outward }
}

// Whether `other` reaches more than `depth` past each of this shape's sides.
fn Convex.is_entered_by(self, other: Convex<n>, depth: F64) -> Bool {
  every i in 0..n {
    other.corners.any(corner => (@corners[i] - corner).dot(@outward[i]) > depth)
  }
}

// Whether one would have to move more than `depth` to clear the other.
fn Convex.overlaps(self, other: Convex<n>, depth: F64) -> Bool {
  @is_entered_by(other, depth) and other.is_entered_by(self, depth)
}

fn center(triangle: Convex<3>) -> Vector {
  [a, b, c] = triangle.corners
  (a + b + c) / 3
}

// The bounding box turns with the shape, so it also tells apart lines that run side by side at an
// angle.
pub type Footprint { outline: List<Vector>, triangles: List<Convex<3>>, bounds: Convex<4> }

// With no pose, the shape is already in the hall's coordinates.
pub fn Footprint.new(
  shape: Polygon,
  pose: Pose = Pose { at: Vec2.zero(), heading: 0 },
) -> Footprint {
  outline = shape.map(corner => pose.point(vector_of(corner)))
  triangles = polygon.triangles(shape).map(corners => placed(corners, pose))
  Footprint { outline, triangles, bounds: placed(polygon.bounding_box(shape), pose) }
}

fn placed<n>(corners: [Point; n], pose: Pose) -> Convex<n> {
  var in_hall = [pose.at; n]
  for i, corner in corners { in_hall[i] = pose.point(vector_of(corner)) }
  convex(in_hall)
}

// How many more steps the comparisons may take. A step tries a triangle against a triangle, or a
// point against a side.
pub data Budget { steps: Int }
pub data OverBudget {}

fn Budget.spend(edit self, steps: Size) {
  if steps > @steps { fail OverBudget {} }
  @steps -= steps
}

// Shapes that go no further than this into each other only touch.
const grazing_mm = 0.000_001

// Something thin can lie deep inside, along the seam between two triangles, and press far into
// neither. So if any triangles overlap at all, the outlines are compared too.
pub fn Footprint.overlaps(self, other: Footprint, depth: F64, edit budget: Budget) -> Bool {
  if not @bounds.overlaps(other.bounds, depth) { return false }
  if not any_overlap(@triangles, other.triangles, grazing_mm, edit budget) { return false }
  if any_overlap(@triangles, other.triangles, depth, edit budget) { return true }
  (mine, theirs) = (@sides(), other.sides())
  reaches(mine, :inside, theirs, depth, edit budget)
    or reaches(theirs, :inside, mine, depth, edit budget)
}

// Whether this goes more than `depth` into or beyond a wall of the room.
pub fn Footprint.leaves(self, room: Footprint, depth: F64, edit budget: Budget) -> Bool {
  walls = room.sides()

  // A wall may run just between two triangles, and cut neither, so their centers are tried too.
  for point in @outline + @triangles.map(center) {
    if is_deep(point, :outside, walls, depth, edit budget) { return true }
  }

  flat_walls = walls.map(wall => convex([wall.from, wall.from.mix(wall.to, 0.5), wall.to]))
  if not any_overlap(flat_walls, @triangles, grazing_mm, edit budget) { return false }
  any_overlap(flat_walls, @triangles, depth, edit budget)
    or reaches(walls, :inside, @sides(), depth, edit budget)
    or reaches(@sides(), :outside, walls, depth, edit budget)
}

fn any_overlap(these: [Convex<3>], those: [Convex<3>], depth: F64, edit budget: Budget) -> Bool {
  for one in these {
    budget.spend(those.size)
    if those.any(other => one.overlaps(other, depth)) { return true }
  }

  false
}

type Region = inside | outside

// Whether a point is in this region of an outline, and more than `depth` from its edge.
fn is_deep(
  point: Vector,
  region: Region,
  outline: [Side],
  depth: F64,
  edit budget: Budget,
) -> Bool {
  budget.spend(outline.size)
  encloses(outline, point) == (region is :inside)
    and outline.all(side => side.distance_to(point) > depth)
}

// Whether any point of these sides is that deep. Each is cut wherever that could change, so one
// point of each piece settles it.
fn reaches(
  sides: [Side],
  region: Region,
  outline: [Side],
  depth: F64,
  edit budget: Budget,
) -> Bool {
  for side in sides {
    cuts = side.cuts(outline, depth)
    for i in 1..cuts.size {
      point = side.from.mix(side.to, (cuts[i - 1] + cuts[i]) / 2)
      if is_deep(point, region, outline, depth, edit budget) { return true }
    }
  }

  false
}

type Side { from: Vector, to: Vector }

fn Footprint.sides(self) -> List<Side> {
  List.filled_by(@outline.size, i => Side {
    from: @outline[i],
    to: @outline[(i + 1) % @outline.size],
  })
}

fn Side.distance_to(self, point: Vector) -> F64 {
  along = @to - @from
  nearest = @from + along * ((point - @from).dot(along) / along.length_squared()).clamp(0, 1)
  (point - nearest).length()
}

// Fractions of this side's length, in order from 0 to 1. They include each one at which it's just
// `distance` from a corner of the outline, or from the line of one of the outline's sides.
fn Side.cuts(self, outline: [Side], distance: F64) -> List<F64> {
  along = @to - @from
  length = along.length()
  var cuts: List<F64> = [0, 1]
  for Side { from, to } in outline {
    (corner, edge) = (from - @from, to - from)
    (start_offset, end_offset) = (along.cross(corner) / length, along.cross(to - @from) / length)
    if min(start_offset, end_offset) > distance or max(start_offset, end_offset) < -distance {
      continue
    }

    for sign in [-1.0, 1.0] {
      if start_offset.abs() < distance {
        half_chord = (distance * distance - start_offset * start_offset).sqrt()
        cuts.push((along.dot(corner) / length + sign * half_chord) / length)
      }

      if along.cross(edge) != 0 {
        cuts.push((corner.cross(edge) + sign * distance * edge.length()) / along.cross(edge))
      }
    }
  }

  cuts.retain(cut => 0 <= cut <= 1)
  cuts.sort_by(cut => cut)
  cuts
}

// A ray from a point inside crosses the walls an odd number of times.
fn encloses(walls: [Side], point: Vector) -> Bool {
  crossings = walls.count((Side { from, to }) => {
    (from.y > point.y) != (to.y > point.y)
      and point.x < from.x + (to.x - from.x) * (point.y - from.y) / (to.y - from.y)
  })

  crossings % 2 == 1
}
