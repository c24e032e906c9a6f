import ./modules { Angle }
import ./samples { at, points, rectangle }

fn block(left: Int, bottom: Int, right: Int, top: Int) -> Footprint {
  Footprint(rectangle(left, bottom, right, top))
}

// A square with a slot from the top, between x = 400 and 600, down to y = 300.
fn slotted() -> Footprint {
  right = [(0, 0), (1000, 0), (1000, 1000), (600, 1000)]
  left = [(600, 300), (400, 300), (400, 1000), (0, 1000)]
  Footprint(points(right) + points(left))
}

test "a shape overlaps itself and what's inside it, but not what's in its hollow" {
  expect slotted().overlaps(slotted(), 2) and slotted().overlaps(block(50, 50, 90, 90), 2)
  expect not slotted().overlaps(block(400, 300, 600, 1000), 2)
}

test "a module can't bridge a hollow in the wall, or stand in it" {
  expect block(0, 800, 1000, 900).leaves(slotted(), 2)
  expect block(400, 300, 600, 1000).leaves(slotted(), 2)
  expect not block(0, 0, 1000, 300).leaves(slotted(), 2)
}

test "a wall along a module's diagonal is noticed" {
  room = each(points([(0, 0), (100, 0), (100, 100)]), points([(0, 0), (100, 0), (0, 100)]))
  expect block(0, 0, 100, 100).leaves(Footprint(room), 2)
}

test "only pressing in by more than the depth counts" {
  square = block(0, 0, 100, 100)
  expect not square.overlaps(block(98, 0, 200, 100), 2)
    and square.overlaps(block(97, 0, 200, 100), 2)
  expect not block(2, 0, 102, 100).leaves(square, 2) and block(3, 0, 103, 100).leaves(square, 2)
}

test "the middle of a side can be too far beyond a wall, though no corner is" {
  bulge = points([(0, 0), (50, 2), (100, 4), (150, 2), (200, 0)])
  room = Footprint(bulge + points([(1000, 0), (1000, 500), (0, 500)]))
  expect block(0, 0, 1000, 1).leaves(room, 2) and not block(0, 3, 1000, 4).leaves(room, 2)
}

test "beyond a corner, depth is measured from the corner itself" {
  (start, is_too_far) = each((-1.5, true), (-1.4, false))
  side = Side { from: vec2(start, start), to: vec2(0.0, 0.0) }
  expect reaches([side], :outside, slotted().sides(), 2) == is_too_far
}

type Step = Int where 0 <= it <= 4
data Cells { x: Step, y: Step, more_x: Step, more_y: Step }

fn Cells.all(self) -> Set<(Int, Int)> {
  var cells = Set<(Int, Int)>()
  for x in @x..=@x + @more_x {
    for y in @y..=@y + @more_y { cells.add((x, y)) }
  }

  cells
}

fn Cells.footprint(self, angle: Angle) -> Footprint {
  shape = rectangle(@x * 100, @y * 100, (@x + @more_x + 1) * 100, (@y + @more_y + 1) * 100)
  Footprint(shape, Pose.of(at(777, -333, angle)))
}

test "rectangles agree with their cells on a grid, at any angle" (
  a: Cells,
  b: Cells,
  angle: Angle,
) {
  expect a.footprint(angle).overlaps(b.footprint(angle), 2) == a.all().has_any(b.all())
  expect a.footprint(angle).leaves(b.footprint(angle), 2) == not b.all().has_all(a.all())
}
