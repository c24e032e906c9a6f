// These tests compare connect_missing with copying out the listed problems by hand.
import random { Rng }
import ./draws
import ./modules { Degrees, Module }
import ./problems { MissingJoint }
import ./sample_edits { connect_missing }
import ./samples { at, double, hall, joint, missing_joints_in, plan_of, spot, straight }
import ./survey { Survey }

fn Plan.after(self, change: Edit) -> Plan {
  var plan = copy self
  change.apply_to(edit plan)
  plan
}

fn connect_by_hand(take plan: Plan, insulated: Bool) -> Plan {
  listed = missing_joints_in(plan)
  var chosen = List<MissingJoint>(), taken = List<End>()
  for pair in listed.sorted_by(pair => (pair.gap_mm, pair.angle)) {
    if taken.has(pair.from) or taken.has(pair.to) { continue }
    chosen.push(pair)
    taken += [pair.from, pair.to]
  }

  for pair in listed {
    if chosen.has(pair) {
      plan.connect(Joint { from: pair.from, to: pair.to, insulated })
    }
  }

  plan
}

// Near the origin, and facing roughly along this axis or against it.
fn crowded_position(edit rng: Rng, axis: Degrees = 0) -> Position {
  heading = Degrees.units(rng.below(2) * -180_000 + rng.between(-3, 3) * 1000 + rng.below(2))
  at(rng.between(-40, 40), rng.between(-40, 40), axis + heading)
}

// Several sections, some of them spare, with many ends that nearly meet more than one other.
fn drawn_heap(seed: Int) -> Plan {
  var rng = random.new(seed), plan = Plan()
  axis = Degrees.units(if rng.chance(0.5) { 0 } else { rng.below(180_000) })
  for id in 0..rng.between(1, 8) {
    ends = Map.of(double().ends.keys(), label => (label, crowded_position(edit rng)))
    plan.put("{id}", Module { ..double(), ends })
    if rng.chance(0.7) {
      plan.place("{id}", Pose.of(crowded_position(edit rng, axis)))
    }

    if rng.chance(0.4) {
      plan.connect(draws.joint(edit rng, plan.railway) else continue)
    }
  }

  expect missing_joints_in(plan).size < 100  // So none is left out of the list.
  plan
}

test "connect_missing does just what connecting the closest listed pairs in turn does" (
  seed: Int,
  insulated: Bool,
) {
  plan = drawn_heap(seed)
  (actual, wanted) = (plan.after(connect_missing(insulated)), connect_by_hand(plan, insulated))
  expect actual == wanted and actual.anchors.keys() == wanted.anchors.keys()
}

test "a pair is passed over only for one that shares an end and is at least as close" (seed: Int) {
  plan = drawn_heap(seed)
  (listed, joints) = (missing_joints_in(plan), plan.after(connect_missing()).railway.joints)
  made = listed.filter(pair => joints.has(Joint { from: pair.from, to: pair.to }))
  for pair in listed {
    expect made.any(other => {
      [other.from, other.to].any(end => end == pair.from or end == pair.to)
        and (other.gap_mm, other.angle) <= (pair.gap_mm, pair.angle)
    })
  }
}

test "an end that nearly meets two others goes by the gap, then the angle, then the list" {
  // Module 2 is listed first, with a gap of 20 mm and an angle of 1 degree.
  (place, made) = each(
    (at(6019, 5000, 5), "1.a-0.b"),
    (at(6020, 5001, 0.999), "1.a-0.b"),
    (at(6014, 5014, -1), "2.a-0.b"),
  )

  var plan = plan_of(List.filled(3, straight()), "")
  plan.place("1", Pose.of(place))
  plan.place("2", Pose.of(at(6020, 5000, 1)))
  expect plan.after(connect_missing()).railway.joints == [joint(made)]
}

test "of two tracks 33 mm apart, the one that stands rail to rail is joined" {
  (module, place, joints) = each(
    (straight(), at(6000, 5033, 0), "1.a-0.d"),
    (double(spacing: 33), at(7000, 5033, 180), "1.b-0.d 1.d-0.b"),
  )

  var plan = plan_of([double(spacing: 33), module], "")
  plan.place("1", Pose.of(place))
  joined = plan.after(connect_missing())
  expect joined.railway.joints == joints.words().map(text => joint(text))
  expect spot(joined, "0") == spot(plan, "0") and spot(joined, "1") == place
  expect Survey.of(joined, hall()).problems.is_empty()
}

test "a very short module between two others is joined to them, and not to itself" {
  plan = plan_of([double(each(30, 4)), double(), double()], "1.b-0.a 2.a-0.b")
  joined = plan.after(connect_missing())
  expect joined.railway.joints[2..] == [joint("0.c-1.d"), joint("0.d-2.c")]
  expect Survey.of(joined, hall()).problems.is_empty()
}

test "the pairs are those that nearly met before any section moved" {
  // Module 1 moves 30 mm toward module 0. Module 2's end was this far beyond 1's other end.
  (beyond_mm, joints) = each((-60, "1.a-0.b"), (30, "1.a-0.b 1.b-2.a"))
  var plan = plan_of(List.filled(3, straight()), "")
  plan.place("2", Pose.of(at(7030 + beyond_mm, 5000, 0)))
  plan.place("1", Pose.of(at(6030, 5000, 0)))
  joined = plan.after(connect_missing())
  expect joined.railway.joints == joints.words().map(text => joint(text))
  expect spot(joined, "2") == spot(plan, "2")
}

test "the two ends of a very short module are joined to each other" {
  expect plan_of([straight(40)], "").after(connect_missing()).railway.joints == [joint("0.a-0.b")]
}

test "connect_missing isn't held to the 100 pairs that are listed" {
  set_time_limit(120s)
  room = samples.wide_hall()
  line =
    plan_of(List.filled(500, double(100)), List.filled_by(499, i => "{i + 1}.a-{i}.b").join(" "))
  expect Survey.of(line, room).problems.count(problem => problem is :missing_joint(_)) == 100

  joined = line.after(connect_missing())
  expect joined.railway.joints.size == 998 and Survey.of(joined, room).problems.is_empty()
}
