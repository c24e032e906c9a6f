// Which pairs are listed as missing joints. src/edits.tests has the pairs that get joined.
import random
import vectors
import ./draws
import ./problems { Closure }
import ./samples { at, end, hall, missing_joints_in, plan_of, straight }
import ./survey { Survey }

// The ends of one section, crowded together and facing roughly east or west, and a spare module.
fn drawn_section(seed: Int) -> Plan {
  var rng = random.new(seed), crowd = List.filled(4, samples.turnout())
  for edit module in crowd {
    for label in module.ends.keys() {
      heading = Degrees.units(rng.below(2) * 180_000 + rng.between(-4, 4) * 1000 + rng.below(2))
      module.ends[label] = at(rng.between(-30, 30), rng.between(-30, 30), heading)
    }
  }

  var plan = plan_of(crowd, "0.b-1.a 1.b-2.a")
  plan.turn("0", draws.angle(edit rng))
  plan
}

test "two open ends are listed once, just if joining them would make a loop that nearly meets" (
  seed: Int,
) {
  plan = drawn_section(seed)
  listed = missing_joints_in(plan)
  open = "0.a 0.c 1.c 2.b 2.c".words().map(name => end(name))
  var near = 0
  for index, from in open {
    for to in open[index + 1..] {
      var joined = copy plan
      joined.connect(Joint { from, to })
      Closure { gap_mm, angle, .. } = Survey.of(joined, hall()).loops[0]
      if gap_mm > 40 or angle > 5 { continue }
      near += 1
      expect listed.has(MissingJoint { from, to, gap_mm, angle })
        or listed.has(MissingJoint { from: to, to: from, gap_mm, angle })
    }
  }

  expect listed.size == near
}

test "an end that only just nearly meets another is in a cell that's searched" (seed: Int) {
  var rng = random.new(seed)
  for _ in 0..200 {
    from = Pose.of(draws.position(edit rng)).end(draws.position(edit rng))
    (x, y) = draws.one_of(edit rng, [
      (40.499, 0.0),
      (-40.499, 0.0),
      (0.0, 40.499),
      (0.0, -40.499),
      (28.0, -29.0),
    ])
    facing = from.turned(Degrees.units(draws.one_of(edit rng, [175_000, 180_000, 185_000])))
    to = Pose { ..facing, at: from.at + vectors.vec2(x, y) }
    expect nearly_meet(from, to) and cells_facing(from).has(cell_of(to))
  }
}

test "only the first 100 missing joints are listed, even between sections" {
  // Ten modules end where the rest begin.
  rest = each(9, 10, 11)
  var plan = plan_of(List.filled(10 + rest, straight()), "")
  for id in 0..10 + rest {
    plan.place("{id}", Pose.of(at(if id < 10 { 0 } else { 1020 }, 0, 0)))
  }

  expect missing_joints_in(plan).size == min(10 * rest, 100)
}
