// All that's worked out from a plan: positions, loop closure, polarity, and what's wrong with them.
import ./clearance
import ./halls { Hall }
import ./meeting { ends_meet, gap_between, kink_between }
import ./modules { TrainLength }
import ./open_ends { has_no_missing_joint }
import ./plan { Plan }
import ./pose { Pose }
import ./problems {
  Closure, Involved, Problem, ReversingLoop, lists_long_train, lists_reversing_loop, max_listed,
}
import ./railway { Joint, Railway }
import ./trains { TrainLimits }
import ./wiring { Wiring, has_no_uninsulated_reversing_loop }

pub data Survey {
  poses: Map<Text, Pose>,
  loops: List<Closure>,
  wiring: Wiring,
  problems: List<Problem>,
}

pub fn Survey.of(plan: Plan, hall: Hall, train_mm: TrainLength = 0) -> Survey {
  claim if result.problems.is_empty() { has_no_uninsulated_reversing_loop(plan.railway) }
  claim if result.problems.is_empty() { has_no_missing_joint(plan.railway, plan.poses()) }
  claim lists_reversing_loop(result.problems) == not result.wiring.faults.is_empty()
  claim if train_mm == 0 {
    not lists_long_train(result.problems)
  } else {
    lists_long_train(result.problems)
      == (TrainLimits.of(plan.railway, result.wiring, result.poses) is some(limits)
        and train_mm > limits.max_train_mm())
  }

  poses = plan.poses()
  loops = plan.closing_joints().map(joint => closure_at(joint, plan.railway, poses))
  open = open_ends.in_hall(plan.railway, poses)
  missing = open_ends.missing_joints(open)

  // Ends that touch are a missing joint too, so a second search of every pair is seldom needed.
  touching = if missing.is_empty() { [] } else { open_ends.touching_pairs(open) }
  wiring = Wiring.of(plan.railway, touching)
  problems = section_problems(plan)
    + clearance.problems_in(hall, plan.railway, poses)
    + loops.filter(closure => not closure.meets).map(closure => Problem.loop_does_not_meet(closure))
    + missing
    + reversing_loops(wiring)
    + train_problems(plan.railway, wiring, poses, train_mm)

  Survey { poses, loops, wiring, problems }
}

fn closure_at(joint: Joint, railway: Railway, poses: Map<Text, Pose>) -> Closure {
  from = poses[joint.from.module].end(railway.position_of(joint.from))
  to = poses[joint.to.module].end(railway.position_of(joint.to))
  Closure {
    from: joint.from,
    to: joint.to,
    gap_mm: gap_between(from, to),
    angle: kink_between(from, to),
    meets: ends_meet(from, to),
  }
}

fn section_problems(plan: Plan) -> List<Problem> {
  match plan.anchors.size {
    0 => [:empty_hall]
    1 => []
    else => [:separate_sections(Involved { modules: plan.anchors.keys() })]
  }
}

fn reversing_loops(wiring: Wiring) -> List<Problem> {
  wiring.faults.first_items(max_listed).map(link => {
    Problem.reversing_loop(ReversingLoop {
      modules: wiring.loop_through(link),
      has_one_gap: link.insulated,
    })
  })
}

fn train_problems(
  railway: Railway,
  wiring: Wiring,
  poses: Map<Text, Pose>,
  train_mm: TrainLength,
) -> List<Problem> {
  if train_mm == 0 { return [] }  // It fits anywhere, so there's no need to search.
  limits = TrainLimits.of(railway, wiring, poses) else return []
  limits.too_tight_for(train_mm, max_listed)
    .map(modules => Problem.train_too_long(Involved { modules }))
}
