// Whether the modules in the hall keep clear of its walls, its obstacles and each other.
import ./footprint { Budget, Footprint, OverBudget }
import ./halls { Hall }
import ./pose { Pose }
import ./problems {
  Involved, Obstructed, Problem, lists_no_reversing_loop_or_long_train, max_listed,
}
import ./railway { Joint, Railway }

// How far things may press into each other. The first allows for rounded measurements, and the
// second for the error that a joint may have. Without the extra micrometer, a float's last bits
// would put a module that's just at the limit over it at some angles.
const touching_mm = 2.001
const joined_mm = 10.001

// Thin or nested outlines can all be near each other without overlapping, and other writers wait
// while they're compared. This is about 150 ms.
const max_steps = 30_000_000

type Standing { id: Text, footprint: Footprint }

pub fn problems_in(hall: Hall, railway: Railway, poses: Map<Text, Pose>) -> List<Problem> {
  standing = poses.map((id, pose) => Standing {
    id,
    footprint: Footprint(railway.modules[id].outline, pose),
  })

  problems_among(standing, hall, railway.joints, max_steps)
}

fn problems_among(standing: [Standing], hall: Hall, joints: [Joint], steps: Int) -> List<Problem> {
  claim lists_no_reversing_loop_or_long_train(result)

  var problems = List<Problem>(), budget = Budget { steps }
  {
    add_hall_problems(edit problems, standing, hall, edit budget)
    add_overlaps(edit problems, standing, joints, edit budget)
  } catch OverBudget {} {
    problems.push(:too_crowded)
  }

  problems
}

fn add_hall_problems(
  edit problems: List<Problem>,
  standing: [Standing],
  hall: Hall,
  edit budget: Budget,
) {
  room = Footprint(hall.walls)
  outside = ids_where(standing, footprint => footprint.leaves(room, touching_mm, edit budget))
  if not outside.is_empty() { problems.push(:outside_walls(Involved { modules: outside })) }

  for obstacle, shape in hall.obstacles {
    blocked = Footprint(shape)
    modules =
      ids_where(standing, footprint => footprint.overlaps(blocked, touching_mm, edit budget))
    if not modules.is_empty() {
      problems.push(:on_obstacle(Obstructed { obstacle, modules }))
    }
  }
}

fn ids_where(standing: [Standing], matches: fn(Footprint) -> Bool fails OverBudget) -> List<Text> {
  var ids = List<Text>()
  for module in standing {
    if matches(module.footprint) { ids.push(module.id) }
  }

  ids
}

fn add_overlaps(
  edit problems: List<Problem>,
  standing: [Standing],
  joints: [Joint],
  edit budget: Budget,
) {
  joined = Set.of(joints.map(joint => (joint.from.module, joint.to.module)))
  var listed = 0
  for index, a in standing {
    for b in standing[index + 1..] {
      if not a.footprint.overlaps(b.footprint, touching_mm, edit budget) { continue }
      are_joined = joined.has((a.id, b.id)) or joined.has((b.id, a.id))
      if are_joined and not a.footprint.overlaps(b.footprint, joined_mm, edit budget) { continue }
      problems.push(:overlap(Involved { modules: [a.id, b.id] }))
      listed += 1
      if listed == max_listed { return }
    }
  }
}
