import ./problems { Obstructed }
import ./samples {
  at, circle, curve, end, hall, plan_of, rectangle, straight, turnout_balloon,
  turnout_balloon_joints,
}

fn problems_of(plan: Plan) -> List<Problem> { Survey.of(plan, hall()).problems }

test "a circle meets exactly, at any angle" (angle: modules.Angle) {
  var plan = circle()
  plan.turn("2", angle)
  survey = Survey.of(plan, hall())
  expect survey.problems.is_empty()
  expect survey.loops
    == [Closure { from: end("3.b"), to: end("0.a"), gap_mm: 0, angle: 0, meets: true }]
}

test "a loop meets within 5 mm and half a degree" {
  (measured, meets) =
    each((at(1003, 1004, 90.5), true), (at(1000, 994, 90), false), (at(1000, 1000, 89.499), false))

  var plan = circle(), corrected = curve()
  corrected.ends["b"] = measured
  plan.put("3", corrected)
  survey = Survey.of(plan, hall())
  expect survey.loops[0].meets == meets
  expect survey.problems.has(:loop_does_not_meet(survey.loops[0])) == not meets
}

test "a loop that's a little long doesn't count as an overlap where it closes" {
  var plan = plan_of(turnout_balloon(), turnout_balloon_joints.replace("-", "|"))
  plan.put("5", straight(1005))
  expect problems_of(plan).is_empty()
}

test "the hall needs exactly one section" {
  var plan = plan_of([straight(), straight()], "")
  expect problems_of(plan).is_empty() and problems_of(Plan()) == [:empty_hall]
  plan.place("1", Pose.of(at(9000, 9000, 0)))
  expect problems_of(plan) == [:separate_sections(Involved { modules: ["1", "0"] })]
}

test "modules in a wall or a pillar are named" {
  plan = plan_of(List.filled(4, straight()), "0.b-1.a 1.b-2.a 2.b-3.a")
  var small = Hall { walls: rectangle(5000, 4800, 7500, 9000) }
  small.obstacles["pillar"] = rectangle(6100, 5100, 6400, 5400)
  expect Survey.of(plan, small).problems == [
    :outside_walls(Involved { modules: ["2", "3"] }),
    :on_obstacle(Obstructed { obstacle: "pillar", modules: ["1"] }),
  ]
}

test "a fifth quarter circle lands on the first" {
  plan = plan_of(List.filled(5, curve()), "0.b-1.a 1.b-2.a 2.b-3.a 3.b-4.a")
  expect problems_of(plan) == [:overlap(Involved { modules: ["0", "4"] })]
}

test "a balloon loop meets, but shorts" {
  modules: List<Text> = ["0", "1", "2", "3", "4", "5"]
  expect problems_of(plan_of(turnout_balloon(), turnout_balloon_joints))
    == [:reversing_loop(ReversingLoop { modules, has_one_gap: false })]
}

test "only the first 100 overlaps and the first 100 reversing loops are listed" {
  var balloon = straight()
  balloon.tracks.push(modules.Track { from: "b", to: "b" })
  var plan = plan_of(List.filled(101, balloon), "")
  for id in 0..15 { plan.place("{id}", Pose.of(at(5000, 5000, 0))) }  // These make 105 pairs.
  problems = problems_of(plan)
  expect problems.count(problem => problem is :overlap(_)) == 100
  expect problems.count(problem => problem is :reversing_loop(_)) == 100
}
