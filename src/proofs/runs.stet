// Why the search for runs misses none.
//
// A search leaves a distance at each crossing, which no track can cut short. So they add up along
// any run, and one that leads from the start to a goal is at least as long as the search says.
part of runs

// ## Crossings

spec fn entry_at(joints: [Joint], crossing: Int) -> End {
  if crossing % 2 == 0 { joints[crossing / 2].from } else { joints[crossing / 2].to }
}

spec fn exit_at(joints: [Joint], crossing: Int) -> End {
  if crossing % 2 == 0 { joints[crossing / 2].to } else { joints[crossing / 2].from }
}

spec fn has_way(ways: [Way], crossing: Int, length_mm: Int) -> Bool {
  any way in ways { way.crossing == crossing and way.length_mm == length_mm }
}

spec fn has_each_track(ways: [Way], entry: End, module: Module, exits: Map<End, Size>) -> Bool {
  every exit: End, length_mm: Int {
    if exit.module == entry.module
        and has_track(module, entry.end, exit.end, length_mm)
        and exits.has(exit) {
      has_way(ways, exits[exit], length_mm)
    }
  }
}

spec fn has_each_leg(ways: [List<Way>], railway: Railway) -> Bool {
  ways.size == 2 * railway.joints.size and every from: Int, to: Int, leg: Leg {
    if 0 <= from < ways.size
        and 0 <= to < ways.size
        and has_leg(railway, leg)
        and leg.from == entry_at(railway.joints, from)
        and leg.to == exit_at(railway.joints, to) {
      has_way(ways[from], to, leg.length_mm)
    }
  }
}

// ## What a search leaves

// No way on from this crossing is a shortcut, unless it's too far off to matter.
spec fn is_settled(reached: [Int], ways: [List<Way>], crossing: Int, bound: Int) -> Bool {
  reached[crossing] >= bound or every way in ways[crossing] {
    way.crossing < reached.size and reached[way.crossing] <= reached[crossing] + way.length_mm
  }
}

spec fn is_pending(reached: [Int], pending: [Arrival], crossing: Int) -> Bool {
  any arrival in pending {
    arrival.crossing == crossing and arrival.run_mm == reached[crossing]
  }
}

spec fn are_reached(pending: [Arrival], reached: [Int]) -> Bool {
  every arrival in pending {
    arrival.crossing < reached.size and reached[arrival.crossing] <= arrival.run_mm
  }
}

spec fn is_bounded(
  reached: [Int],
  ways: [List<Way>],
  start: Int,
  is_goal: [Bool],
  bound: Int,
) -> Bool {
  reached.size == ways.size and every crossing in 0..ways.size {
    (crossing / 2 != start or reached[crossing] <= 0)
      and (is_goal.get(crossing / 2) != true or reached[crossing] >= bound)
  }
}

spec fn separates(reached: [Int], ways: [List<Way>], start: Int, goal: Int, bound: Int) -> Bool {
  reached.size == ways.size and every crossing in 0..ways.size {
    is_settled(reached, ways, crossing, bound)
      and (crossing / 2 != start or reached[crossing] <= 0)
      and (crossing / 2 != goal or reached[crossing] >= bound)
  }
}

spec fn is_far(ways: [List<Way>], start: Int, goal: Int, distance: Int) -> Bool {
  any reached: List<Int>, bound: Int {
    bound >= distance and separates(reached, ways, start, goal, bound)
  }
}

// ## Along a run

proof fn distances_add_up(
  railway: Railway,
  ways: [List<Way>],
  reached: [Int],
  start: Int,
  goal: Int,
  bound: Int,
  legs: [Leg],
  count: Int,
  crossing: Int,
) {
  require has_each_leg(ways, railway), separates(reached, ways, start, goal, bound)
  require is_run(railway, legs), 1 <= count <= legs.size
  require 0 <= start < railway.joints.size, railway.joints[start].has(legs[0].from)
  require 0 <= crossing < ways.size, exit_at(railway.joints, crossing) == legs[count - 1].to
  claim min(reached[crossing], bound) <= length_of(legs[..count])

  spec leg = legs[count - 1]
  spec number = if count == 1 {
    start
  } else {
    railway.joints.find_where(joint => joint.is_between(legs[count - 2].to, leg.from)) else 0
  }

  spec before = 2 * number + if railway.joints[number].from == leg.from { 0 } else { 1 }
  prove entry_at(railway.joints, before) == leg.from
  prove has_way(ways[before], crossing, leg.length_mm)
  if count > 1 {
    distances_add_up(railway, ways, reached, start, goal, bound, legs, count - 1, before)
  }
}

spec fn backward(legs: [Leg]) -> [Leg] {
  claim result.size == legs.size and length_of(result) == length_of(legs)
  claim every i in 0..legs.size {
    leg = legs[legs.size - 1 - i]
    result[i] == Leg { ..leg, from: leg.to, to: leg.from }
  }

  last = legs.last() else return []
  [Leg { ..last, from: last.to, to: last.from }] + backward(legs[..legs.size - 1])
}

proof fn far_runs_are_long(
  railway: Railway,
  ways: [List<Way>],
  start: Int,
  goal: Int,
  distance: Int,
  legs: [Leg],
) {
  require has_each_leg(ways, railway), is_far(ways, start, goal, distance)
  require runs_between(railway, legs, start, goal)
  claim length_of(legs) >= distance

  spec crossing = 2 * goal + if railway.joints[goal].to == legs[legs.size - 1].to { 0 } else { 1 }
  prove every reached: List<Int>, bound: Int {
    if separates(reached, ways, start, goal, bound) { length_of(legs) >= bound }
  } by {
    distances_add_up(railway, ways, reached, start, goal, bound, legs, legs.size, crossing)
  }
}

proof fn runs_go_both_ways(railway: Railway, legs: [Leg], start: Int, goal: Int) {
  require runs_between(railway, legs, start, goal)
  claim runs_between(railway, backward(legs), goal, start)
}

spec fn are_far_apart(ways: [List<Way>], borders: [Size], distance: Int) -> Bool {
  every a in borders {
    every b in borders {
      a == b or is_far(ways, a, b, distance) or is_far(ways, b, a, distance)
    }
  }
}

proof fn far_borders_leave_room(
  railway: Railway,
  feeds: Map<End, Feed>,
  ways: [List<Way>],
  district: Int,
  borders: [Size],
  room: Int,
) {
  require has_each_leg(ways, railway), are_far_apart(ways, borders, room)
  require every number in 0..railway.joints.size {
    not is_border(railway.joints[number], feeds, district) or borders.has(number)
  }

  claim not is_cramped(railway, feeds, district, room)

  prove every legs: List<Leg>, a: Int, b: Int {
    if runs_between(railway, legs, a, b)
        and (is_far(ways, a, b, room) or is_far(ways, b, a, room)) {
      length_of(legs) >= room
    }
  } by {
    if is_far(ways, a, b, room) {
      far_runs_are_long(railway, ways, a, b, room, legs)
    } else {
      runs_go_both_ways(railway, legs, a, b)
      far_runs_are_long(railway, ways, b, a, room, backward(legs))
    }
  }
}
