// Which districts get a polarity reverser.
//
// Where opposite rails meet across a gap, one side needs a reverser. But two that face each other
// can both switch at once, which leaves the short. Each of those rules is about just two districts,
// so this is 2-SAT: a decision whose consequences agree with each other never has to be taken back.
//
// A cramped district gets none, since one train could be on two of its gaps. An opposed
// district faces a module's own reverser, so it gets one only if there's no better choice.
part proofs/reversers

import graph
import ./railway { End, Joint }
import ./wiring { Feed }

// The districts on the two sides of a joint. `smaller` has no more ends than `larger`.
data Gap { smaller: Int, larger: Int, reverses: Bool }

// ## What has to be chosen

spec fn Gap.is_beside(self, district: Int) -> Bool { district == @smaller or district == @larger }

spec fn covers(named: [Int], gaps: [Gap]) -> Bool {
  every gap in gaps {
    not gap.reverses or named.has(gap.smaller) or named.has(gap.larger)
  }
}

spec fn has_reversing_gap(district: Int, gaps: [Gap]) -> Bool {
  any gap in gaps { gap.reverses and gap.is_beside(district) }
}

spec fn are_useful(named: [Int], gaps: [Gap]) -> Bool {
  every district in named { has_reversing_gap(district, gaps) }
}

spec fn are_apart(named: [Int], gaps: [Gap]) -> Bool {
  every gap in gaps { not (named.has(gap.smaller) and named.has(gap.larger)) }
}

spec fn avoids(named: [Int], avoided: Set<Int>) -> Bool {
  every district in named { not avoided.has(district) }
}

spec fn can_be_apart(gaps: [Gap], avoided: Set<Int>) -> Bool {
  any named: List<Int> {
    covers(named, gaps) and avoids(named, avoided) and are_apart(named, gaps)
  }
}

spec fn have_to_face(gaps: [Gap]) -> Bool {
  every named: List<Int> { not (covers(named, gaps) and are_apart(named, gaps)) }
}

// ## Choosing

// Whether each gap where opposite rails meet has a side that isn't cramped.
pub fn can_be_placed(joints: [Joint], feeds: Map<End, Feed>, cramped: Set<Int>) -> Bool {
  have_room(gaps_at(joints, feeds), cramped)
}

fn have_room(gaps: [Gap], cramped: Set<Int>) -> Bool {
  gaps.all(gap => not (gap.reverses and cramped.has(gap.smaller) and cramped.has(gap.larger)))
}

pub fn districts(
  joints: [Joint],
  feeds: Map<End, Feed>,
  cramped: Set<Int>,
  opposed: Set<Int>,
) -> List<Int> {
  choose(gaps_at(joints, feeds), cramped, opposed)
}

fn gaps_at(joints: [Joint], feeds: Map<End, Feed>) -> List<Gap> {
  var sizes = Map<Int, Int>(), gaps = List<Gap>()
  for _, feed in feeds { sizes.increment(feed.district) }
  for joint in joints {
    (from, to) = (feeds[joint.from], feeds[joint.to])
    (a, b) = (from.district, to.district)
    if a == b { continue }  // A reverser would swap both sides at once.
    (smaller, larger) = if sizes[a] < sizes[b] { (a, b) } else { (b, a) }

    // The two ends face each other, so one's left rail meets the other's right.
    gaps.push(Gap { smaller, larger, reverses: from.left_rail_positive == to.left_rail_positive })
  }

  gaps
}

// The choice is the same as if no district were cramped, unless that would name one that is.
fn choose(gaps: [Gap], cramped: Set<Int>, opposed: Set<Int>) -> List<Int> {
  require have_room(gaps, cramped)
  claim covers(result, gaps) and are_useful(result, gaps) and avoids(result, cramped)
  claim are_apart(result, gaps) or not can_be_apart(gaps, cramped)
  claim (are_apart(result, gaps) and avoids(result, opposed))
    or not can_be_apart(gaps, cramped.union(opposed))

  choose_apart_avoiding(gaps, cramped.union(opposed))
    else choose_apart_avoiding(gaps, cramped)
    else choose_smaller(gaps, cramped)
}

fn choose_apart_avoiding(gaps: [Gap], avoided: Set<Int>) -> List<Int>? {
  claim if result is some(named) {
    covers(named, gaps)
      and are_useful(named, gaps)
      and are_apart(named, gaps)
      and avoids(named, avoided)
  } else {
    not can_be_apart(gaps, avoided)
  }

  // A district that faces itself can't be in a choice whose reversers are apart.
  ruled_out =
    avoided.keys().map(district => Gap { smaller: district, larger: district, reverses: false })
  choose_apart(gaps + ruled_out)
}

// The district with fewer ends is usually the loop, and not the main line.
fn choose_smaller(gaps: [Gap], cramped: Set<Int>) -> List<Int> {
  proved require have_room(gaps, cramped)
  claim covers(result, gaps) and are_useful(result, gaps) and avoids(result, cramped)

  var chosen = Set<Int>()
  for index, gap in gaps {
    invariant every i in 0..index {
      not gaps[i].reverses or chosen.has(gaps[i].smaller) or chosen.has(gaps[i].larger)
    }

    invariant every district in chosen {
      has_reversing_gap(district, gaps) and not cramped.has(district)
    }

    if gap.reverses and not chosen.has(gap.larger) {
      chosen.add(if cramped.has(gap.smaller) { gap.larger } else { gap.smaller })
    }
  }

  chosen.keys()
}

// This tries the smaller side first, so it gives the list of `choose_smaller` if those are apart.
fn choose_apart(gaps: [Gap]) -> List<Int>? {
  claim if result is some(named) {
    covers(named, gaps) and are_useful(named, gaps) and are_apart(named, gaps)
  } else {
    have_to_face(gaps)
  }

  beside = gaps_by_district(gaps)
  var decided = Map<Int, Bool>()
  for gap in gaps {
    // All that follows from each decision has been decided too.
    invariant is_settled(decided, gaps)

    if not gap.reverses or decided.has(gap.smaller) { continue }
    forced = try (forced_by((gap.smaller, true), beside, proof_only(gaps))
      else forced_by((gap.smaller, false), beside, proof_only(gaps)))
    decide(edit decided, forced)
  }

  named_by(decided, gaps)
}

fn named_by(decided: Map<Int, Bool>, gaps: [Gap]) -> List<Int> {
  proved require is_settled(decided, gaps)
  claim covers(result, gaps) and are_useful(result, gaps) and are_apart(result, gaps)

  named = gaps
    .filter(gap => gap.reverses)
    .map(gap => if decided[gap.smaller] { gap.smaller } else { gap.larger })
  prove every district in named { decided.get(district) == true }
  Set.of(named).keys()
}

// A district, and whether it gets a reverser.
type Decision = (Int, Bool)

fn decide(edit decided: Map<Int, Bool>, forced: Set<Decision>) {
  claim every district: Int {
    if forced.has((district, true)) or forced.has((district, false)) {
      decided.get(district) is some(is_named) and forced.has((district, is_named))
    } else {
      decided.get(district) == (old decided).get(district)
    }
  }

  for (district, is_named) in forced {
    invariant every other: Int {
      if (forced.has((other, true)) and not _rest.has((other, true)))
          or (forced.has((other, false)) and not _rest.has((other, false))) {
        decided.get(other) is some(value) and forced.has((other, value))
      } else {
        decided.get(other) == (old decided).get(other)
      }
    }

    decided[district] = is_named
  }
}

fn gaps_by_district(gaps: [Gap]) -> Map<Int, List<Gap>> {
  claim is_index_of(result, gaps)

  var beside = Map<Int, List<Gap>>()
  for index, gap in gaps {
    invariant is_index_of(beside, gaps[..index])

    beside.get_or_insert(gap.smaller, []).push(gap)
    beside.get_or_insert(gap.larger, []).push(gap)
  }

  beside
}

// A reverser rules one out across each of its gaps. A district without one needs one across each
// gap that reverses.
fn effects_of(cause: Decision, beside: Map<Int, List<Gap>>) -> List<Decision> {
  claim every effect: Decision {
    result.has(effect)
      == (beside.get(cause.0) is some(gaps) and any gap in gaps { forces(gap, cause, effect) })
  }

  (district, is_named) = cause
  gaps = beside.get(district) else return []
  gaps.filter(gap => is_named or gap.reverses).map(gap => (gap.across_from(district), not is_named))
}

fn Gap.across_from(self, district: Int) -> Int {
  if district == @smaller { @larger } else { @smaller }
}

// All that follows from a decision, or none if that contradicts itself.
fn forced_by(
  start: Decision,
  beside: Map<Int, List<Gap>>,
  gaps: ProofOnly<List<Gap>>,
) -> Set<Decision>? {
  proved require is_index_of(beside, gaps)
  claim if result is some(forced) { forced.has(start) and is_complete(forced, gaps) }
  claim if result is some(forced) {
    every district: Int {
      not (forced.has((district, true)) and forced.has((district, false)))
    }
  }

  claim if result is none {
    every named: List<Int> {
      not (covers(named, gaps) and are_apart(named, gaps) and named.has(start.0) == start.1)
    }
  }

  forced = graph.reachable([start], cause => effects_of(cause, beside))
  spec order = forced.keys()
  prove follow_in_order(order, start, gaps)
  prove every named: List<Int> {
    if covers(named, gaps) and are_apart(named, gaps) and named.has(start.0) == start.1 {
      every decision in order { named.has(decision.0) == decision.1 }
    }
  } by {
    every_choice_agrees(named, gaps, start, order, order.size)
  }

  prove is_complete(forced, gaps)

  if forced.any(((district, is_named)) => forced.has((district, not is_named))) { return none }
  forced
}
