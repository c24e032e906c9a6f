import ./samples { at, circle, curve, end, joint, plan_of, spot, straight }

fn five_straights(joints: Str) -> Plan { plan_of(List.filled(5, straight()), joints) }

test "a curve turns left from end a, and right from end b" {
  modules = [straight(), curve(), straight()]
  expect spot(plan_of(modules, "0.b-1.a 1.b-2.a"), "2") == at(7000, 6000, 90)
  expect spot(plan_of(modules, "0.b-1.b 1.a-2.a"), "2") == at(7000, 4000, 270)
}

test "a loop closes at its newest joint, wherever it's anchored" {
  var plan = circle()
  plan.turn(each("0", "2"), 33.5)
  expect plan.closing_joints() == [joint("3.b-0.a")]
}

test "a whole section moves to meet the end that it's connected to" {
  var plan = five_straights("0.b-1.a 2.b-3.a")
  plan.place("3", Pose.of(at(0, 0, 90)))
  plan.connect(joint("1.b-2.a"))
  expect spot(plan, "3") == at(0, 0, 90) and spot(plan, "0") == at(0, -3000, 90)
  expect spot(plan, "4") is none
}

test "a section turns as one, and is lifted as one" {
  var plan = five_straights("0.b-1.a 1.b-2.a")
  plan.turn("1", -90)
  expect spot(plan, "0") == at(6000, 6000, 270) and spot(plan, "2") == at(6000, 4000, 270)
  plan.lift("2")
  expect plan.poses().is_empty() and plan.railway.joints.size == 2
  expect plan.turn("1", 90) fails :not_in_hall
}

test "a correction moves everything beyond the module" {
  var plan = five_straights("0.b-1.a 1.b-2.a")
  plan.put("1", straight(1012))
  expect spot(plan, "0") == at(5000, 5000, 0) and spot(plan, "2") == at(7012, 5000, 0)
}

test "what's left behind stays where it stood, even if the anchor goes" {
  before = five_straights("0.b-1.a 1.b-2.a 2.b-3.a 3.b-4.a")
  var plan = copy before
  plan.disconnect(end("3.b"), end("4.a"))
  plan.withdraw(["{each(0..5)}"])
  expect plan.poses().size == 4
  for id, _ in plan.railway.modules { expect spot(plan, id) == spot(before, id) }
}
