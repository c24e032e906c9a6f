// How far a train runs between the borders of each district.
//
// A train never turns back, so where it can go next depends on which way it crossed the last joint.
// The search therefore goes from crossing to crossing. Crossing 2n leads through joint n into its
// `from`, and crossing 2n + 1 into its `to`.
import ./modules { Label, Module, Track }
import ./railway { End, Joint, Railway }
import ./wiring { Feed }

// A district's room is its shortest run from one border to another, or `horizon_mm` if that's less.
// It's cramped for any longer train. A district with no border is left out.
pub fn room_by_district(railway: Railway, feeds: Map<End, Feed>, horizon_mm: Int) -> Map<Int, Int> {
  ways = ways_of(railway)
  var room = Map<Int, Int>()
  for district, borders in borders_by_district(railway.joints, feeds) {
    room[district] = shortest_between(borders, ways, horizon_mm)
  }

  room
}

// The numbers of the joints between each district and another.
fn borders_by_district(joints: [Joint], feeds: Map<End, Feed>) -> Map<Int, List<Size>> {
  var borders = Map<Int, List<Size>>()
  for number, joint in joints {
    (from, to) = (feeds[joint.from].district, feeds[joint.to].district)
    if from == to { continue }
    borders.get_or_insert(from, []).push(number)
    borders.get_or_insert(to, []).push(number)
  }

  borders
}

// A track that leads on to this crossing.
data Way { crossing: Size, length_mm: Size }

// The ways on from each crossing.
fn ways_of(railway: Railway) -> List<List<Way>> {
  var exits = Map<End, Size>()
  for number, joint in railway.joints {
    exits[joint.to] = 2 * number
    exits[joint.from] = 2 * number + 1
  }

  var ways = List<List<Way>>()
  for joint in railway.joints {
    ways.push(ways_from(joint.from, railway.modules[joint.from.module], exits))
    ways.push(ways_from(joint.to, railway.modules[joint.to.module], exits))
  }

  ways
}

// `exits` has the crossing that leads out of each joined end.
fn ways_from(entry: End, module: Module, exits: Map<End, Size>) -> List<Way> {
  var ways = List<Way>()
  for track in module.tracks {
    end = track.leads_from(entry.end) else continue
    crossing = exits.get(End { ..entry, end }) else continue  // The train halts there.
    ways.push(Way { crossing, length_mm: module.length_of(track) })
  }

  ways
}

// A run is as long either way, so a border that has been a start needn't be a goal, and the last
// needn't be a start.
fn shortest_between(borders: [Size], ways: [List<Way>], horizon_mm: Int) -> Int {
  var shortest = horizon_mm, is_goal = List.filled(ways.size / 2, false)
  for border in borders { is_goal[border] = true }
  for start in borders[..borders.size - 1] {
    is_goal[start] = false
    shortest = shortest_from(start, is_goal, ways, shortest)
  }

  shortest
}

// The train has run this far when it makes this crossing.
data Arrival { crossing: Size, run_mm: Int }

fn Arrival.is_before(self, other: Arrival) -> Bool { @run_mm < other.run_mm }

// Dijkstra's search, both ways from the joint `start`. It goes no further than the nearest goal.
fn shortest_from(start: Size, is_goal: [Bool], ways: [List<Way>], horizon_mm: Int) -> Int {
  var shortest = horizon_mm, reached = List.filled(ways.size, horizon_mm), pending = Heap<Arrival>()
  for crossing in [2 * start, 2 * start + 1] {
    reached[crossing] = 0
    pending.push(Arrival { crossing, run_mm: 0 }, Arrival.is_before)
  }

  while pending.pop(Arrival.is_before) is some(last) {
    if last.run_mm >= shortest or last.run_mm > reached[last.crossing] { continue }
    for Way { crossing, length_mm } in ways[last.crossing] {
      run_mm = last.run_mm + length_mm
      if run_mm >= reached[crossing] { continue }
      reached[crossing] = run_mm
      pending.push(Arrival { crossing, run_mm }, Arrival.is_before)
      if is_goal[crossing / 2] { shortest = min(shortest, run_mm) }
    }
  }

  shortest
}
