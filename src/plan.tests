import ./problems { Closure }
import ./sample_edits { handovers }
import ./samples { at, circle, curve, elbow, end, hall, joint, plan_of, spot, straight, turnout }
import ./survey { Survey }

fn five_straights(joints: Str) -> Plan { plan_of(List.filled(5, straight()), joints) }

test "a curve turns left from end a, and right from end b" {
  modules = [straight(), curve(), straight()]
  expect spot(plan_of(modules, "0.b-1.a 1.b-2.a"), "2") == at(7000, 6000, 90)
  expect spot(plan_of(modules, "0.b-1.b 1.a-2.a"), "2") == at(7000, 4000, 270)
}

test "a loop closes at its newest joint, wherever it's anchored" {
  var plan = circle()
  plan.turn(each("0", "2"), 33.5)
  expect plan.closing_joints() == [joint("3.b-0.a")]
}

test "a whole section moves to meet the end that it's connected to" {
  var plan = five_straights("0.b-1.a 2.b-3.a")
  plan.place("3", Pose.of(at(0, 0, 90)))
  plan.connect(joint("1.b-2.a"))
  expect spot(plan, "3") == at(0, 0, 90) and spot(plan, "0") == at(0, -3000, 90)
  expect spot(plan, "4") is none
}

test "a section turns as one, and is lifted as one" {
  var plan = five_straights("0.b-1.a 1.b-2.a")
  plan.turn("1", -90)
  expect spot(plan, "0") == at(6000, 6000, 270) and spot(plan, "2") == at(6000, 4000, 270)
  plan.lift("2")
  expect plan.poses().is_empty() and plan.railway.joints.size == 2
  expect plan.turn("1", 90) fails :not_in_hall
}

test "a correction moves everything beyond the module" {
  var plan = five_straights("0.b-1.a 1.b-2.a")
  plan.put("1", straight(1012))
  expect spot(plan, "0") == at(5000, 5000, 0) and spot(plan, "2") == at(7012, 5000, 0)
}

test "what's left behind stays where it stood, even if the anchor goes" {
  before = five_straights("0.b-1.a 1.b-2.a 2.b-3.a 3.b-4.a")
  var plan = copy before
  plan.disconnect(end("3.b"), end("4.a"))
  plan.withdraw(["{each(0..5)}"])
  expect plan.poses().size == 4
  for id, _ in plan.railway.modules { expect spot(plan, id) == spot(before, id) }
}

test "a replaced section becomes spare in one piece, and the line closes up" {
  var plan = five_straights("0.b|1.a 1.b-2.a 2.b-3.a")
  plan.turn(each("0", "2", "3"), 0)  // It makes no difference which module is the anchor.
  plan.replace(handovers("1.a-4.a 2.b-4.b"))
  expect plan.railway.joints == [joint("1.b-2.a"), joint("4.a|0.b"), joint("4.b-3.a")]
  expect plan.poses().keys() == ["0", "4", "3"]
  expect spot(plan, "0") == at(5000, 5000, 0) and spot(plan, "3") == at(7000, 5000, 0)
}

test "a section that replaces itself is turned end for end" {
  var plan = plan_of([straight(), curve(), straight()], "0.b-1.a 1.b-2.a")
  plan.replace(handovers("1.a-1.b 1.b-1.a"))
  expect spot(plan, "2") == at(7000, 4000, 270)
}

test "a section of a loop has to be cut out at both ends" {
  var plan = circle()
  plan.put("4", curve())
  expect plan.replace(handovers("1.a-4.a")) fails :still_attached
}

// Modules 0 to 5 are an oval that misses by 200 mm, because 3 is too long. 6 is a spare straight.
fn oval(spare_length: Int) -> Plan {
  plan_of(
    [straight(), elbow(), elbow(), straight(1200), elbow(), elbow(), straight(spare_length)],
    "1.a-0.b 2.a-1.b 3.a-2.b 4.a-3.b 5.a-4.b 0.a-5.b",
  )
}

test "the neighbor at the first joint stays still, even beyond a loop's gap" {
  length = each(1000, 1100)
  var plan = oval(length)
  expect spot(plan, "2") == at(7000, 6000, 90) and spot(plan, "4") == at(4800, 7000, 180)
  plan.replace(handovers("3.b-6.b 3.a-6.a"))
  expect spot(plan, "4") == at(4800, 7000, 180) and spot(plan, "5") == at(3800, 6000, 270)
  expect spot(plan, "0") == at(4800, 5000, 0) and spot(plan, "1") == at(5800, 5000, 0)
  expect spot(plan, "2") == at(6800, 6000, 90) and spot(plan, "6") == at(4800 + length, 7000, 180)
  expect spot(plan, "3") is none

  problems = Survey.of(plan, hall()).problems
  gap = Closure { from: end("6.a"), to: end("2.b"), gap_mm: 100, angle: 0, meets: false }
  expect if length == 1000 { problems.is_empty() } else { problems.has(:loop_does_not_meet(gap)) }
}

test "naming the other joint first keeps the other neighbor still" {
  var plan = oval(1000)
  plan.replace(handovers("3.a-6.a 3.b-6.b"))
  expect spot(plan, "2") == at(7000, 6000, 90) and spot(plan, "0") == at(5000, 5000, 0)
  expect spot(plan, "6") == at(6000, 7000, 180) and spot(plan, "4") == at(5000, 7000, 180)
  expect Survey.of(plan, hall()).problems.is_empty()
}

test "after a replacement, a correction still pushes away from the module that was placed" {
  var plan = oval(1000)
  plan.replace(handovers("3.b-6.b 3.a-6.a"))
  placed = spot(plan, "0")
  plan.put("0", straight(1050))
  expect spot(plan, "0") == placed
}

type Move = place | turn | lift | connect | disconnect | replace | withdraw

// The numbers choose among the ends of five turnouts.
fn Plan.make(edit self, move: Move, a: u8, b: u8) {
  labels = ["a", "b", "c"]
  (from, to) = (end("{a % 5}.{labels[a % 3]}"), end("{b % 5}.{labels[b % 3]}"))
  match move {
    :place => @place(from.module, Pose.of(at(a, b, 17.5)))
    :turn => @turn(from.module, -41.125)
    :lift => @lift(from.module)
    :connect => @connect(Joint { from, to })
    :disconnect => if @railway.joint_at(from) is some(made) { @disconnect(made.to, made.from) }
    :replace => @replace([Handover { from, to }])
    :withdraw => {
      @withdraw([from.module])
      @put(from.module, turnout())
    }
  }
}

test "after any edits, a section has one anchor, and only a loop's closing joint can gape" (
  joints: List<(u8, u8)>,
  moves: List<(Move, u8, u8)>,
) {
  var plan = plan_of(List.filled(5, turnout()), "")
  for (move, a, b) in joints.map(((a, b)) => (Move.connect, a, b)) + moves {
    var draft = copy plan
    draft.make(move, a, b) catch _ { continue }
    plan = draft

    (poses, closing, railway) = (plan.poses(), plan.closing_joints(), plan.railway)
    var tight = 0
    for made in railway.joints {
      expect poses.has(made.from.module) == poses.has(made.to.module)
      if not poses.has(made.from.module) or closing.has(made) { continue }
      from = poses[made.from.module].end(railway.position_of(made.from))
      to = poses[made.to.module].end(railway.position_of(made.to))
      expect from.distance_to(to) < 0.000001 and from.angle_to(to) == 180
      tight += 1
    }

    expect poses.size == plan.anchors.size + tight
  }
}

test "a replacement never moves the neighbor at its first joint" (
  joints: List<(u8, u8)>,
  moves: List<(Move, u8, u8)>,
  is_in_hall: Bool,
) {
  var before = plan_of(List.filled(6, turnout()), "")
  if is_in_hall { before.place("5", Pose.of(at(100, 200, 30))) }
  for (move, a, b) in joints.map(((a, b)) => (Move.connect, a, b)) + moves {
    var draft = copy before
    draft.make(move, a, b) catch _ { continue }
    before = draft
  }

  // Each joint in the hall is named first, from each side. The module's other joints go with it,
  // either to a new module or to other ends of the same one.
  next_label = Map.of_pairs([("a", "b"), ("b", "c"), ("c", "a")])
  for id, _ in before.poses() {
    var ends = List<End>(), neighbors = List<Text>()
    for label, _ in next_label {
      own = end("{id}.{label}")
      partner = (before.railway.joint_at(own) else continue).partner_of(own)
      if partner.module == id { continue }
      ends.push(own)
      neighbors.push(partner.module)
    }

    for first, neighbor in neighbors {
      for module in [copy id, "5"] {
        cuts = (ends[first..] + ends[..first]).map(from => {
          Handover { from, to: End { module, end: next_label[from.end] } }
        })

        var after = copy before
        after.replace(cuts) catch :end_in_use { continue }  // The module may be joined to itself.
        (was, now) = (before.poses()[neighbor], after.poses()[neighbor])
        expect was.distance_to(now) < 0.000001 and was.heading == now.heading
      }
    }
  }
}
