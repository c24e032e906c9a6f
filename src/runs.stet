// How far a train runs between the borders of each district.
//
// A train never turns back, so where it can go next depends on which way it crossed the last joint.
// The search therefore goes from crossing to crossing. Crossing 2n leads through joint n into its
// `from`, and crossing 2n + 1 into its `to`.
part proofs/runs

import ./modules { Label, Module, Track }
import ./railway { End, Joint, Railway }
import ./wiring { Feed }

// ## What has to be found

// One track of a run, in the direction that the train takes it.
data Leg { from: End, to: End, length_mm: Size }

spec fn has_track(module: Module, a: Label, b: Label, length_mm: Int) -> Bool {
  module.ends.has(a) and module.ends.has(b) and any track in module.tracks {
    ((track.from == a and track.to == b) or (track.from == b and track.to == a))
      and module.length_of(track) == length_mm
  }
}

spec fn has_leg(railway: Railway, leg: Leg) -> Bool {
  leg.from.module == leg.to.module
    and railway.modules.get(leg.from.module) is some(module)
    and has_track(module, leg.from.end, leg.to.end, leg.length_mm)
}

spec fn is_run(railway: Railway, legs: [Leg]) -> Bool {
  every i in 0..legs.size {
    has_leg(railway, legs[i])
      and (i == 0 or any joint in railway.joints { joint.is_between(legs[i - 1].to, legs[i].from) })
  }
}

spec fn length_of(legs: [Leg]) -> Int { legs.sum(leg => leg.length_mm) }

// `a` and `b` are the numbers of joints.
spec fn runs_between(railway: Railway, legs: [Leg], a: Int, b: Int) -> Bool {
  not legs.is_empty()
    and is_run(railway, legs)
    and railway.joints.get(a) is some(first)
    and first.has(legs[0].from)
    and railway.joints.get(b) is some(last)
    and last.has(legs[legs.size - 1].to)
}

spec fn is_border(joint: Joint, feeds: Map<End, Feed>, district: Int) -> Bool {
  (feeds.get(joint.from)?.district == district) != (feeds.get(joint.to)?.district == district)
}

pub spec fn is_cramped(
  railway: Railway,
  feeds: Map<End, Feed>,
  district: Int,
  train_mm: Int,
) -> Bool {
  any legs: List<Leg>, a: Int, b: Int {
    a != b
      and runs_between(railway, legs, a, b)
      and is_border(railway.joints[a], feeds, district)
      and is_border(railway.joints[b], feeds, district)
      and length_of(legs) < train_mm
  }
}

// ## Finding it

// A district's room is its shortest run from one border to another, or `horizon_mm` if that's less.
// It's cramped for any longer train. A district with no border is left out.
pub fn room_by_district(railway: Railway, feeds: Map<End, Feed>, horizon_mm: Int) -> Map<Int, Int> {
  claim every district: Int {
    not is_cramped(railway, feeds, district, result.get(district) else horizon_mm)
  }

  ways = ways_of(railway)
  var room = Map<Int, Int>()
  for district, borders in borders_by_district(railway.joints, feeds) {
    room[district] = shortest_between(borders, ways, horizon_mm)
    proof far_borders_leave_room(railway, feeds, ways, district, borders, room[district])
  }

  room
}

// The numbers of the joints between each district and another.
fn borders_by_district(joints: [Joint], feeds: Map<End, Feed>) -> Map<Int, List<Size>> {
  claim every district: Int, i: Size {
    if i < joints.size and is_border(joints[i], feeds, district) {
      result.get(district) is some(found) and found.has(i)
    }
  }

  var borders = Map<Int, List<Size>>()
  for number, joint in joints {
    invariant every district: Int, i: Size {
      if i < number and is_border(joints[i], feeds, district) {
        borders.get(district) is some(found) and found.has(i)
      }
    }

    (from, to) = (feeds[joint.from].district, feeds[joint.to].district)
    if from == to { continue }
    borders.get_or_insert(from, []).push(number)
    borders.get_or_insert(to, []).push(number)
  }

  borders
}

// A track that leads on to this crossing.
data Way { crossing: Size, length_mm: Size }

// The ways on from each crossing.
fn ways_of(railway: Railway) -> List<List<Way>> {
  claim has_each_leg(result, railway)

  var exits = Map<End, Size>()
  for number, joint in railway.joints {
    invariant every i in 0..number {
      exits.get(railway.joints[i].to) == 2 * i and exits.get(railway.joints[i].from) == 2 * i + 1
    }

    exits[joint.to] = 2 * number
    exits[joint.from] = 2 * number + 1
  }

  var ways = List<List<Way>>()
  for crossing in 0..2 * railway.joints.size {
    invariant ways.size == crossing and every i in 0..crossing {
      has_each_track(
        ways[i],
        entry_at(railway.joints, i),
        railway.modules[entry_at(railway.joints, i).module],
        exits,
      )
    }

    joint = railway.joints[crossing / 2]
    entry = if crossing % 2 == 0 { joint.from } else { joint.to }
    ways.push(ways_from(entry, railway.modules[entry.module], exits))
  }

  ways
}

// `exits` has the crossing that leads out of each joined end.
fn ways_from(entry: End, module: Module, exits: Map<End, Size>) -> List<Way> {
  claim has_each_track(result, entry, module, exits)

  var ways = List<Way>()
  for index, track in module.tracks {
    invariant every i in 0..index {
      if module.tracks[i].leads_from(entry.end) is some(far)
          and exits.get(End { ..entry, end: far }) is some(next)
          and module.ends.has(far)
          and module.ends.has(entry.end) {
        has_way(ways, next, module.length_of(module.tracks[i]))
      }
    }

    end = track.leads_from(entry.end) else continue
    crossing = exits.get(End { ..entry, end }) else continue  // The train halts there.
    ways.push(Way { crossing, length_mm: module.length_of(track) })
  }

  ways
}

// A run is as long either way, so a border that has been a start needn't be a goal, and the last
// needn't be a start.
fn shortest_between(borders: [Size], ways: [List<Way>], horizon_mm: Int) -> Int {
  claim are_far_apart(ways, borders, result)

  var shortest = horizon_mm, is_goal = List.filled(ways.size / 2, false)
  for border in borders { is_goal[border] = true }
  for index, start in borders[..borders.size - 1] {
    invariant every b in borders { b < is_goal.size and (is_goal[b] or borders[..index].has(b)) }
    invariant every a in borders[..index] {
      every b in borders {
        a == b or is_far(ways, a, b, shortest) or is_far(ways, b, a, shortest)
      }
    }

    is_goal[start] = false
    shortest = shortest_from(start, is_goal, ways, shortest)
  }

  shortest
}

// The train has run this far when it makes this crossing.
data Arrival { crossing: Size, run_mm: Int }

fn Arrival.is_before(self, other: Arrival) -> Bool { @run_mm < other.run_mm }

// Dijkstra's search, both ways from the joint `start`. It goes no further than the nearest goal.
fn shortest_from(start: Size, is_goal: [Bool], ways: [List<Way>], horizon_mm: Int) -> Int {
  require not is_goal[start]
  claim every goal in 0..is_goal.size { not is_goal[goal] or is_far(ways, start, goal, result) }
  claim result <= horizon_mm

  var shortest = horizon_mm, reached = List.filled(ways.size, horizon_mm), pending = Heap<Arrival>()
  for crossing in [2 * start, 2 * start + 1] {
    reached[crossing] = 0
    pending.push(Arrival { crossing, run_mm: 0 }, Arrival.is_before)
  }

  while pending.pop(Arrival.is_before) is some(last) {
    invariant shortest <= horizon_mm and is_bounded(reached, ways, start, is_goal, shortest)
    invariant every i in 0..ways.size {
      is_settled(reached, ways, i, shortest) or is_pending(reached, pending.items(), i)
    }

    invariant are_reached(pending.items(), reached)

    if last.run_mm >= shortest or last.run_mm > reached[last.crossing] { continue }
    for index, Way { crossing, length_mm } in ways[last.crossing] {
      invariant every i in 0..ways.size {
        i == last.crossing
          or is_settled(reached, ways, i, shortest)
          or is_pending(reached, pending.items(), i)
      }

      invariant are_reached(pending.items(), reached) and reached[last.crossing] == last.run_mm
      invariant every way in ways[last.crossing][..index] {
        way.crossing < reached.size and reached[way.crossing] <= last.run_mm + way.length_mm
      }

      run_mm = last.run_mm + length_mm
      if run_mm >= reached[crossing] { continue }
      reached[crossing] = run_mm
      pending.push(Arrival { crossing, run_mm }, Arrival.is_before)
      if is_goal[crossing / 2] { shortest = min(shortest, run_mm) }
    }
  }

  prove every goal in 0..is_goal.size {
    not is_goal[goal] or separates(reached, ways, start, goal, shortest)
  }

  shortest
}
