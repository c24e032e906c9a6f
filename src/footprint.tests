import ./modules { Angle }
import ./samples { at, points, rectangle }

fn block(left: Int, bottom: Int, right: Int, top: Int) -> Footprint {
  Footprint(rectangle(left, bottom, right, top))
}

fn Footprint.presses_into(self, other: Footprint) -> Bool {
  var budget = Budget { steps: 100_000 }
  @overlaps(other, 2, edit budget)
}

fn Footprint.presses_out_of(self, room: Footprint) -> Bool {
  var budget = Budget { steps: 100_000 }
  @leaves(room, 2, edit budget)
}

// A square with a slot from the top, between x = 400 and 600, down to y = 300.
fn slotted() -> Footprint {
  right = [(0, 0), (1000, 0), (1000, 1000), (600, 1000)]
  left = [(600, 300), (400, 300), (400, 1000), (0, 1000)]
  Footprint(points(right) + points(left))
}

test "a shape overlaps itself and what's inside it, but not what's in its hollow" {
  expect slotted().presses_into(slotted()) and slotted().presses_into(block(50, 50, 90, 90))
  expect not slotted().presses_into(block(400, 300, 600, 1000))
}

test "a module can't bridge a hollow in the wall, or stand in it" {
  expect block(0, 800, 1000, 900).presses_out_of(slotted())
  expect block(400, 300, 600, 1000).presses_out_of(slotted())
  expect not block(0, 0, 1000, 300).presses_out_of(slotted())
}

test "a wall along a module's diagonal is noticed" {
  room = each(points([(0, 0), (100, 0), (100, 100)]), points([(0, 0), (100, 0), (0, 100)]))
  expect block(0, 0, 100, 100).presses_out_of(Footprint(room))
}

test "only pressing in by more than the depth counts" {
  square = block(0, 0, 100, 100)
  expect not square.presses_into(block(98, 0, 200, 100))
    and square.presses_into(block(97, 0, 200, 100))
  expect not block(2, 0, 102, 100).presses_out_of(square)
    and block(3, 0, 103, 100).presses_out_of(square)
}

test "the middle of a side can be too far beyond a wall, though no corner is" {
  bulge = points([(0, 0), (50, 2), (100, 4), (150, 2), (200, 0)])
  room = Footprint(bulge + points([(1000, 0), (1000, 500), (0, 500)]))
  expect block(0, 0, 1000, 1).presses_out_of(room) and not block(0, 3, 1000, 4).presses_out_of(room)
}

test "beyond a corner, depth is measured from the corner itself" {
  (start, is_too_far) = each((-1.5, true), (-1.4, false))
  side = Side { from: vec2(start, start), to: vec2(0.0, 0.0) }
  var budget = Budget { steps: 1000 }
  expect reaches([side], :outside, slotted().sides(), 2, edit budget) == is_too_far
}

type Step = Int where 0 <= it <= 4
data Cells { x: Step, y: Step, more_x: Step, more_y: Step }

fn Cells.all(self) -> Set<(Int, Int)> {
  var cells = Set<(Int, Int)>()
  for x in @x..=@x + @more_x {
    for y in @y..=@y + @more_y { cells.add((x, y)) }
  }

  cells
}

fn Cells.footprint(self, angle: Angle) -> Footprint {
  shape = rectangle(@x * 100, @y * 100, (@x + @more_x + 1) * 100, (@y + @more_y + 1) * 100)
  Footprint(shape, Pose.of(at(777, -333, angle)))
}

test "rectangles agree with their cells on a grid, at any angle" (
  a: Cells,
  b: Cells,
  angle: Angle,
) {
  expect a.footprint(angle).presses_into(b.footprint(angle)) == a.all().has_any(b.all())
  expect a.footprint(angle).presses_out_of(b.footprint(angle)) == not b.all().has_all(a.all())
}
