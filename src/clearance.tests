// These tests draw two outlines, mostly concave, and press one into the other at any angle. A plain
// model, which knows nothing of triangles, says when the survey has to object and when it mustn't.
import math { pi, tau }
import random { Rng }
import vectors { Vec2, vec2 }
import ./draws
import ./modules { Degrees, Module, Position }
import ./polygon { Point, Polygon }
import ./pose { Pose, whole_millimeters }
import ./samples { at, hall, joint, plan_of, points, rectangle, straight }
import ./survey { Survey }

// What the module is pressed into, and how far it may go.
table Barrier   | allowed_mm: F64 {
  walls         | 2
  obstacle      | 2
  other_module  | 2
  joined_module | 10
}

// A module with this `outline` stands `at` a place in the coordinates of the barrier's `shape`.
data Scene { barrier: Barrier, shape: Polygon, outline: Polygon, at: Position }

fn Scene.is_reported(self) -> Bool {
  var room = hall(), plan = plan_of([Module { ..straight(), outline: @outline }], "")
  plan.place("0", Pose.of(@at))
  match @barrier {
    :walls => room.walls = @shape
    :obstacle => room.obstacles["it"] = @shape
    :other_module | :joined_module => {
      var other = Module { ..straight(), outline: @shape }
      other.ends["b"] = @at
      plan.put("1", other)
      plan.connect(joint(if @at.x % 2 == 0 { "0.a-1.b" } else { "1.b-0.a" }))
      plan.turn("{@at.y.floor_mod(2)}", 71.3)  // so that neither is square to the hall
      if @barrier is :other_module { plan.disconnect(samples.end("0.a"), samples.end("1.b")) }
    }
  }

  Survey.of(plan, room).problems.any(problem => match @barrier {
    :walls => problem is :outside_walls(_)
    :obstacle => problem is :on_obstacle(_)
    :other_module | :joined_module => problem is :overlap(_)
  })
}

// ## The model

type Vector = Vec2<F64>
type Side = (Vector, Vector)

fn sides_of(corners: [Point], at: Position) -> List<Side> {
  radians = (F64(at.heading.units) / 1000).to_radians()
  (ahead, left) = (vec2(radians.cos(), radians.sin()), vec2(-radians.sin(), radians.cos()))
  placed = corners.map(p => vec2(F64(at.x), F64(at.y)) + ahead * F64(p.x) + left * F64(p.y))
  List.filled_by(placed.size, i => (placed[i], placed[(i + 1) % placed.size]))
}

// An outline winds once round a point that's inside it.
fn surrounds(sides: [Side], point: Vector) -> Bool {
  var wound = 0.0
  for (a, b) in sides {
    wound += (a - point).cross(b - point).atan2((a - point).dot(b - point))
  }

  wound.abs() > pi
}

// How far inside an outline a point is, which is negative outside it.
fn depth_in(sides: [Side], point: Vector) -> F64 {
  var nearest = F64.infinity()
  for (a, b) in sides {
    nearest = min(nearest, (point - a).length())
    if (point - a).dot(b - a) > 0 and (point - b).dot(a - b) > 0 {
      nearest = min(nearest, (point - a).cross(b - a).abs() / (b - a).length())
    }
  }

  if surrounds(sides, point) { nearest } else { -nearest }
}

// Walks along these sides, looking for a point that's deeper than `limit`.
fn goes_deeper(sides: [Side], limit: F64, depth_at: fn(Vector) -> F64) -> Bool {
  for (a, b) in sides {
    var walked = 0.0
    while walked < (b - a).length() {
      depth = depth_at(a.mix(b, walked / (b - a).length()))
      if depth > limit { return true }
      walked += max(limit - depth, 0.5)
    }
  }

  false
}

// The model has no view of a case that's this close to the limit.
const margin_mm = 0.01

// Whether a point on the edge of either the module or the barrier is too far inside the other.
fn Scene.is_too_deep(self) -> Bool {
  (module, barrier) = (sides_of(@outline, @at), sides_of(@shape, at(0, 0, 0)))
  (limit, sign) = (@barrier.allowed_mm + margin_mm, if @barrier is :walls { -1.0 } else { 1.0 })
  goes_deeper(module, limit, point => sign * depth_in(barrier, point))
    or goes_deeper(barrier, limit, point => depth_in(module, point))
}

fn straddles(side: Side, a: Vector, b: Vector) -> Bool {
  (b - a).cross(side.0 - a) * (b - a).cross(side.1 - a) <= 0
}

// Whether the module wouldn't even touch the barrier, if it were nudged by this much.
fn Scene.is_clear(self, nudge: Vector = Vec2.zero()) -> Bool {
  module = sides_of(@outline, @at).map(((a, b)) => (a + nudge, b + nudge))
  barrier = sides_of(@shape, at(0, 0, 0))
  if module.any(
    mine => barrier.any(its => straddles(mine, its.0, its.1) and straddles(its, mine.0, mine.1))
  ) {
    return false
  }

  surrounds(barrier, module[0].0) == (@barrier is :walls) and not surrounds(module, barrier[0].0)
}

fn Scene.can_be_nudged_clear(self) -> Bool {
  any step in 0..16 {
    radians = tau * F64(step) / 16 + 0.01
    @is_clear(vec2(radians.cos(), radians.sin()) * (@barrier.allowed_mm - margin_mm))
  }
}

// ## Drawn scenes

// On the grid, corners line up with each other, and make thin partitions and slivers.
fn coordinate(edit rng: Rng, cells: Int, is_on_grid: Bool) -> Int {
  if not is_on_grid { return rng.between(0, cells * 100) }
  rng.between(0, cells) * 100 + draws.one_of(edit rng, [0, 0, 0, 1, -2, 8])
}

fn outline(edit rng: Rng, cells: Int, is_on_grid: Bool) -> Polygon {
  var corners: Polygon = rectangle(0, 0, cells * 100, draws.one_of(edit rng, [1, 100, cells * 100]))
  for _ in 0..rng.below(40) {
    var grown: List<Point> = copy corners
    (x, y) = (coordinate(edit rng, cells, is_on_grid), coordinate(edit rng, cells, is_on_grid))
    grown.insert(rng.below(grown.size), Point { x, y })
    corners = Polygon.of(grown.reversed()) else continue
  }

  corners
}

// A few places for the module. If it's clear at one and not at another, it's also slid between them
// to where it first touches, and then pressed in a little at a time.
fn scenes_of(seed: Int, barrier: Barrier) -> List<Scene> {
  var rng = random.new(seed), scenes = List<Scene>()
  is_on_grid = rng.chance(0.5)
  cells = if barrier is :walls { 8 } else { 3 }
  (shape, module) = (outline(edit rng, cells, is_on_grid), outline(edit rng, 2, is_on_grid))
  for _ in 0..8 {
    (x, y) = (coordinate(edit rng, cells, is_on_grid), coordinate(edit rng, cells, is_on_grid))
    heading = if is_on_grid { Degrees.units(rng.below(8) * 45_000) } else { draws.angle(edit rng) }
    scenes.push(Scene { barrier, shape, outline: module, at: at(x, y, heading) })
  }

  clear = scenes.first_where(scene => scene.is_clear()) else return scenes
  radians = tau * rng.float()
  var near = 0, far = 0
  while clear.slid(radians, far).is_clear() {
    if far > 1000 { return scenes }
    near = far
    far += 32
  }

  while clear.slid(radians, near).is_clear() { near += 1 }
  scenes + [0, 1, 2, 3, 5, 8, 10, 12, 16, 24].map(more => clear.slid(radians, near + more))
}

fn Scene.slid(self, radians: F64, distance: Int) -> Scene {
  (x, y) = (
    whole_millimeters(F64(distance) * radians.cos()),
    whole_millimeters(F64(distance) * radians.sin()),
  )
  Scene { ..self, at: at(@at.x + x, @at.y + y, @at.heading) }
}

test "a module that could be nudged clear within the allowance isn't reported" (
  seed: Int,
  barrier: Barrier,
) {
  set_time_limit(120s)
  for scene in scenes_of(seed, barrier) {
    if scene.can_be_nudged_clear() { expect not scene.is_reported() }
  }
}

test "a module may press in by the allowance, and not a millimeter more" {
  (barrier, excess, parity) = (each(Barrier.all), each(0, 1), each(0, 1))
  pressed = whole_millimeters(barrier.allowed_mm) + excess
  right = 5000 + parity
  x = if barrier is :walls { right - 1000 + pressed } else { right - pressed }
  (shape, module) = (rectangle(0, 0, right, 5000), straight().outline)
  expect Scene { barrier, shape, outline: module, at: at(x, 1000, 0) }.is_reported()
    == (excess == 1)
}

test "a module that's pressed in too far is reported" (seed: Int, barrier: Barrier) {
  set_time_limit(120s)
  for scene in scenes_of(seed, barrier) {
    if scene.is_too_deep() { expect scene.is_reported() }
  }
}

test "a thin post in the middle of a module is reported" {
  (shape, module) = (rectangle(499, -1, 501, 1), straight().outline)
  expect Scene { barrier: :obstacle, shape, outline: module, at: at(0, 0, 0) }.is_reported()
}

test "a thin partition along a module's diagonal is reported" {
  partition = points([(2001, 4000), (2001, 500), (2000, 500), (2000, 4000)])
  room = points([(0, 4000), (0, 0), (4000, 0), (4000, 4000)]) + partition
  (barrier, shape) = each((Barrier.walls, room), (Barrier.obstacle, partition))
  diamond = points([(500, 0), (0, 500), (-500, 0), (0, -500)])
  expect Scene { barrier, shape, outline: diamond, at: at(2000, 2000, each(0, 90)) }.is_reported()
}

test "a thin module that goes 8 mm into a corner is reported" {
  shape = points([(0, 0), (300, 0), (108, 101), (300, 100), (298, 200), (0, 100)])
  needle = points([(0, 1), (200, 1), (200, 0), (98, 0), (0, 0)])
  barrier = each(Barrier.obstacle, :other_module)
  expect Scene { barrier, shape, outline: needle, at: at(8, 101, 180) }.is_reported()
}

// ## The limit on work

// It has 32 corners, is 1,501 mm long and 401 wide, and bows by 560.
fn bow() -> Polygon {
  edge = points(List.filled_by(16, i => (i * 100 + i / 15, i * (15 - i) * 10)))
  edge + edge.reversed().map(p => Point { ..p, y: p.y + 401 })
}

// Rows of 20, with no aisles. Each presses a millimeter into all that are around it.
fn packed_bows(count: Size) -> List<Standing> {
  outline = bow()
  List.filled_by(count, i => Standing {
    id: "{i}",
    footprint: Footprint(outline, Pose.of(at(i % 20 * 1500, i / 20 * 400, 0))),
  })
}

test "a hall that's packed solid with 32-cornered modules takes under a quarter of the steps" {
  set_time_limit(120s)
  walls = bow().map(p => Point { x: p.x * 100 - 60_000, y: p.y * 100 - 60_000 })
  expect problems_among(packed_bows(500), Hall { walls }, [], max_steps / 4).is_empty()
}

test "a check that runs out of steps says so, and keeps what it has found" {
  var room = Hall { walls: rectangle(0, 0, 2000, 2000) }
  room.obstacles["pillar"] = rectangle(600, 600, 800, 800)
  standing = packed_bows(2) + packed_bows(1)
  all = problems_among(standing, room, [], max_steps)
  var counts = Set<Int>()
  for steps in 0..max_steps by 10 {
    found = problems_among(standing, room, [], steps)
    if found == all { break }
    expect found == all[..found.size - 1] + [Problem.too_crowded]
    counts.add(found.size - 1)
  }

  expect all.size == 3 and counts.keys() == [0, 1, 2]
}

test "a heap of modules that are too thin to overlap is too crowded to check" {
  set_time_limit(120s)
  edge = points(List.filled_by(16, i => (i * 200, i % 2 * 3000)))
  outline = edge + edge.reversed().map(p => Point { ..p, y: p.y + 1 })
  var plan = plan_of(List.filled(500, Module { ..straight(), outline }), "")
  for id in 0..500 { plan.place("{id}", Pose.of(at(5000, 5000, 0))) }
  expect Survey.of(plan, hall()).problems is [:separate_sections(_), :too_crowded]
}
