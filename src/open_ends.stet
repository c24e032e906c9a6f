// The ends in the hall that have no joint, and three searches for pairs of them: the pairs to list
// as problems, those to wire as if they were joined, and those for connect_missing to join.
import ./meeting {
  are_near, ends_meet, gap_between, kink_between, near_angle, near_gap_mm, nearly_meet,
}
import ./modules { Degrees }
import ./plan { Plan }
import ./pose { Pose, whole_millimeters }
import ./problems { MissingJoint, Problem, lists_no_reversing_loop_or_long_train, max_listed }
import ./railway { End, Joint, Railway }

// ## What has to be found

spec fn is_open_in_hall(end: End, railway: Railway, poses: Map<Text, Pose>) -> Bool {
  poses.has(end.module) and railway.is_free(end)
}

// Both of its ends are open and in the hall, and they nearly meet.
pub spec fn is_missing(joint: Joint, railway: Railway, poses: Map<Text, Pose>) -> Bool {
  Joint { from, to, .. } = joint
  is_open_in_hall(from, railway, poses)
    and is_open_in_hall(to, railway, poses)
    and are_near(
      poses[from.module].end(railway.position_of(from)),
      poses[to.module].end(railway.position_of(to)),
    )
}

// No two open ends in the hall nearly meet. A pair is measured from just one of its ends.
pub spec fn has_no_missing_joint(railway: Railway, poses: Map<Text, Pose>) -> Bool {
  every from: End, to: End {
    if from != to
        and is_open_in_hall(from, railway, poses)
        and is_open_in_hall(to, railway, poses) {
      a = poses[from.module].end(railway.position_of(from))
      b = poses[to.module].end(railway.position_of(to))
      not (are_near(a, b) and are_near(b, a))
    }
  }
}

// ## The open ends

// An end in the hall that has no joint.
pub type OpenEnd { end: End, at: Pose }

pub fn in_hall(railway: Railway, poses: Map<Text, Pose>) -> List<OpenEnd> {
  claim every end: End {
    if is_open_in_hall(end, railway, poses) {
      any open in result { open.end == end }
    }
  }

  claim every open in result { is_open_in_hall(open.end, railway, poses) }
  claim every open in result {
    identical(open.at, poses[open.end.module].end(railway.position_of(open.end)))
  }

  joined = Set.of(railway.joints.flat_map(joint => [joint.from, joint.to]))
  ends = poses.keys()
    .flat_map(module => railway.modules[module].ends.keys().map(end => End { module, end }))
  prove every end: End {
    if is_open_in_hall(end, railway, poses) { not joined.has(end) }
  }

  prove every end: End {
    if is_open_in_hall(end, railway, poses) { ends.has(end) }
  }

  ends
    .filter(end => not joined.has(end))
    .map(end => OpenEnd { end, at: poses[end.module].end(railway.position_of(end)) })
}

// ## The pairs to list

pub fn missing_joints(open: [OpenEnd]) -> List<Problem> {
  claim lists_no_reversing_loop_or_long_train(result)
  claim if result.is_empty() {
    every i in 0..open.size {
      every j in i + 1..open.size { not are_near(open[i].at, open[j].at) }
    }
  }

  var problems = List<Problem>()
  for index, from in open {
    for to in open[index + 1..] {
      if not nearly_meet(from.at, to.at) { continue }
      (gap_mm, angle) = (gap_between(from.at, to.at), kink_between(from.at, to.at))
      problems.push(:missing_joint(MissingJoint { from: from.end, to: to.end, gap_mm, angle }))
      if problems.size == max_listed { return problems }
    }
  }

  problems
}

// ## The pairs to wire

// The pairs of open ends that meet. The club would stand them rail to rail, so they can close a
// reversing loop just as a joint can.
pub fn touching_pairs(open: [OpenEnd]) -> List<(End, End)> {
  var unpaired = List<OpenEnd>(), pairs = List<(End, End)>()
  for next in open {
    if unpaired.find_where(other => ends_meet(next.at, other.at)) is some(index) {
      pairs.push((unpaired.swap_remove(index).end, next.end))
    } else {
      unpaired.push(next)
    }
  }

  pairs
}

// ## The pairs to join

// A joint for each missing one, however many there are, in the order in which they'd be listed. An
// end has only one partner, so a pair is left out if a closer one has taken either of its ends.
pub fn joints_to_make(plan: Plan, insulated: Bool) -> List<Joint> {
  claim every joint in result {
    joint.insulated == insulated and is_missing(joint, plan.railway, plan.poses())
  }

  open = in_hall(plan.railway, plan.poses())
  pair_off(open).map(((from, to)) => Joint { from: open[from].end, to: open[to].end, insulated })
}

// The indexes of the pairs that result from always taking the closest that's left.
//
// A heap of modules has millions of near pairs, which are too many to sort. But two ends that are
// each other's closest would be paired whatever became of the rest. So this follows a chain from
// each end to its closest, in ever shorter steps, until it finds two such ends.
fn pair_off(open: [OpenEnd]) -> List<(Int, Int)> {
  claim every pair in result { is_near_pair(open, pair.0, pair.1) }

  by_cell = List.filled_by(open.size, index => index).group_by(index => cell_of(open[index].at))
  var pairs = List<(Int, Int)>(), is_settled = List.filled(open.size, false), chain = List<Int>()
  for start in 0..open.size {
    if not is_settled[start] { chain.push(start) }
    while chain.pop() is some(index) {
      match closest_to(index, open, by_cell, is_settled) {
        none => is_settled[index] = true
        some(other) if chain.last() == other => {
          _ = chain.pop()
          is_settled[index] = true
          is_settled[other] = true
          pairs.push((min(index, other), max(index, other)))
        }
        some(other) => chain += [index, other]
      }
    }
  }

  pairs.sorted()
}

// Of the unsettled ends that nearly meet this one, the one with the smallest gap, then the smallest
// angle, and then the lowest index, whose pair is listed first.
fn closest_to(
  index: Int,
  open: [OpenEnd],
  by_cell: Map<Cell, List<Int>>,
  is_settled: [Bool],
) -> Int? {
  claim if result is some(other) { is_near_pair(open, min(index, other), max(index, other)) }

  var closest: (Int, Degrees, Int)? = none
  for cell in cells_facing(open[index].at) {
    for other in by_cell.get(cell) else continue {
      invariant if closest is some((_, _, found)) {
        is_near_pair(open, min(index, found), max(index, found))
      }

      if other == index or is_settled[other] { continue }
      (from, to) = (open[min(index, other)].at, open[max(index, other)].at)
      if not nearly_meet(from, to) { continue }
      rank: (Int, Degrees, Int) = (gap_between(from, to), kink_between(from, to), other)
      closest = min(closest else rank, rank)
    }
  }

  closest.map(rank => rank.2)
}

spec fn is_near_pair(open: [OpenEnd], from: Int, to: Int) -> Bool {
  0 <= from < to < open.size and are_near(open[from].at, open[to].at)
}

// A request may search 4,000 ends 100 times, so they're grouped by their x, y and heading.
type Cell = (Int, Int, Int)

// Rounding can put two ends a millimeter further apart.
const reach_mm = near_gap_mm + 1

fn cell_of(end: Pose, shift_x: Int = 0, shift_y: Int = 0) -> Cell {
  (
    (whole_millimeters(end.at.x) + shift_x).floor_div(2 * reach_mm),
    (whole_millimeters(end.at.y) + shift_y).floor_div(2 * reach_mm),
    end.heading.units / (2 * near_angle.units),
  )
}

// The ends that nearly meet this one lie in a box the size of a cell. These cells have its corners.
fn cells_facing(end: Pose) -> List<Cell> {
  var cells = List<Cell>()
  for facing in [end.turned(180 - near_angle), end.turned(180 + near_angle)] {
    for x in [-reach_mm, reach_mm] {
      for y in [-reach_mm, reach_mm] { cells.push(cell_of(facing, x, y)) }
    }
  }

  cells
}
