// Which districts get a polarity reverser, and the feeds that go with that choice.
//
// Where opposite rails meet across a border, one side needs a reverser. A cramped district gets
// none, since one train could be on two of its borders. And two reversers that face each other can
// both switch at once, which leaves the short, so the choice avoids that if it can.
part proofs/reversers

import graph
import ./modules { TrainLength }
import ./railway { End, Joint, Railway }
import ./trains { TrainLimits }
import ./wiring { Feed }

// A joint between two districts. `smaller` has no more ends than `larger`, counting buffer stops.
// The border `reverses` if opposite rails meet there.
data Border { smaller: Int, larger: Int, reverses: Bool }

// ## What has to be chosen

spec fn Border.is_beside(self, district: Int) -> Bool {
  district == @smaller or district == @larger
}

spec fn covers(named: [Int], borders: [Border]) -> Bool {
  every border in borders {
    not border.reverses or named.has(border.smaller) or named.has(border.larger)
  }
}

spec fn has_reversing_border(district: Int, borders: [Border]) -> Bool {
  any border in borders { border.reverses and border.is_beside(district) }
}

spec fn are_useful(named: [Int], borders: [Border]) -> Bool {
  every district in named { has_reversing_border(district, borders) }
}

spec fn are_apart(named: [Int], borders: [Border]) -> Bool {
  every border in borders { not (named.has(border.smaller) and named.has(border.larger)) }
}

spec fn avoids(named: [Int], avoided: Set<Int>) -> Bool {
  every district in named { not avoided.has(district) }
}

spec fn can_be_apart(borders: [Border], avoided: Set<Int>) -> Bool {
  any named: List<Int> {
    covers(named, borders) and avoids(named, avoided) and are_apart(named, borders)
  }
}

spec fn have_to_face(borders: [Border]) -> Bool {
  every named: List<Int> { not (covers(named, borders) and are_apart(named, borders)) }
}

// ## Choosing

pub data Power { feeds: Map<End, Feed>, reversing_districts: List<Int> }

// `joints` are those in the hall. This allows for the train only if it fits, and keeps the `usual`
// feeds unless they leave a reverser no room.
pub fn Power.of(
  railway: Railway,
  joints: [Joint],
  usual: Map<End, Feed>,
  limits: TrainLimits?,
  train_mm: TrainLength,
) -> Power {
  var feeds = usual, cramped = Set<Int>()
  if limits is some(known) and train_mm <= known.max_train_mm() {
    cramped = known.cramped_for(train_mm)
    if not have_room(borders_at(joints, usual), cramped) { feeds = known.roomiest.feeds }
  }

  facing_own = districts_facing_own_reversers(railway, joints, feeds)
  reversing_districts = choose(borders_at(joints, feeds), cramped, facing_own)
  Power { feeds, reversing_districts }
}

// The joints where two reversers still face each other. A district or a track that's on both sides
// of a joint doesn't face itself.
pub fn Power.facing_reversers(self, railway: Railway, joints: [Joint]) -> List<Joint> {
  named = Set.of(@reversing_districts)
  joints.filter(joint => {
    (from, to) = (@feeds[joint.from].district, @feeds[joint.to].district)
    (from_tracks, to_tracks) = (railway.reversers_at(joint.from), railway.reversers_at(joint.to))
    (from != to and named.has(from) and named.has(to))
      or (named.has(from) and not to_tracks.is_empty())
      or (named.has(to) and not from_tracks.is_empty())
      or from_tracks.any(track => to_tracks.any(other => other != track))
  })
}

// The districts that face a module's own reverser across any of these joints.
fn districts_facing_own_reversers(
  railway: Railway,
  joints: [Joint],
  feeds: Map<End, Feed>,
) -> Set<Int> {
  var districts = Set<Int>()
  for Joint { from, to, .. } in joints {
    if not railway.reversers_at(from).is_empty() { districts.add(feeds[to].district) }
    if not railway.reversers_at(to).is_empty() { districts.add(feeds[from].district) }
  }

  districts
}

fn borders_at(joints: [Joint], feeds: Map<End, Feed>) -> List<Border> {
  var sizes = Map<Int, Int>(), borders = List<Border>()
  for _, feed in feeds { sizes.increment(feed.district) }
  for joint in joints {
    (from, to) = (feeds[joint.from], feeds[joint.to])
    (a, b) = (from.district, to.district)
    if a == b { continue }  // A reverser would swap both sides at once.
    (smaller, larger) = if sizes[a] < sizes[b] { (a, b) } else { (b, a) }

    // The two ends face each other, so one's left rail meets the other's right.
    borders.push(Border {
      smaller,
      larger,
      reverses: from.left_rail_positive == to.left_rail_positive,
    })
  }

  borders
}

// Whether each border where opposite rails meet has a side that isn't cramped.
fn have_room(borders: [Border], cramped: Set<Int>) -> Bool {
  borders.all(border => {
    not (border.reverses and cramped.has(border.smaller) and cramped.has(border.larger))
  })
}

// This makes three tries, each for the whole hall, and none of them names a cramped district:
// 1. No named district faces another, or a module's own reverser.
// 2. No named district faces another.
// 3. Any may face, so this one can't fail.
//
// The choice is the same as if no district were cramped, unless that would name one that is.
fn choose(borders: [Border], cramped: Set<Int>, facing_own: Set<Int>) -> List<Int> {
  require have_room(borders, cramped)
  claim covers(result, borders) and are_useful(result, borders) and avoids(result, cramped)
  claim are_apart(result, borders) or not can_be_apart(borders, cramped)
  claim (are_apart(result, borders) and avoids(result, facing_own))
    or not can_be_apart(borders, cramped.union(facing_own))

  choose_apart_avoiding(borders, cramped.union(facing_own))
    else choose_apart_avoiding(borders, cramped)
    else choose_smaller(borders, cramped)
}

fn choose_apart_avoiding(borders: [Border], avoided: Set<Int>) -> List<Int>? {
  claim if result is some(named) {
    covers(named, borders)
      and are_useful(named, borders)
      and are_apart(named, borders)
      and avoids(named, avoided)
  } else {
    not can_be_apart(borders, avoided)
  }

  // A district that faces itself can't be in a choice whose reversers are apart.
  ruled_out =
    avoided.keys().map(district => Border { smaller: district, larger: district, reverses: false })
  choose_apart(borders + ruled_out)
}

// The district with fewer ends is usually the loop, and not the main line.
fn choose_smaller(borders: [Border], cramped: Set<Int>) -> List<Int> {
  proved require have_room(borders, cramped)
  claim covers(result, borders) and are_useful(result, borders) and avoids(result, cramped)

  var chosen = Set<Int>()
  for index, border in borders {
    invariant every i in 0..index {
      not borders[i].reverses or chosen.has(borders[i].smaller) or chosen.has(borders[i].larger)
    }

    invariant every district in chosen {
      has_reversing_border(district, borders) and not cramped.has(district)
    }

    if border.reverses and not chosen.has(border.larger) {
      chosen.add(if cramped.has(border.smaller) { border.larger } else { border.smaller })
    }
  }

  chosen.keys()
}

// ## Keeping reversers apart

// Each rule is about just two districts, so this is 2-SAT: a decision whose consequences agree with
// each other never has to be taken back.
//
// This tries the smaller side first, so it gives the list of `choose_smaller` if those are apart.
fn choose_apart(borders: [Border]) -> List<Int>? {
  claim if result is some(named) {
    covers(named, borders) and are_useful(named, borders) and are_apart(named, borders)
  } else {
    have_to_face(borders)
  }

  beside = borders_by_district(borders)
  var decided = Map<Int, Bool>()
  for border in borders {
    // All that follows from each decision has been decided too.
    invariant is_settled(decided, borders)

    if not border.reverses or decided.has(border.smaller) { continue }
    forced = try (forced_by((border.smaller, true), beside, proof_only(borders))
      else forced_by((border.smaller, false), beside, proof_only(borders)))
    decide(edit decided, forced)
  }

  named_by(decided, borders)
}

fn named_by(decided: Map<Int, Bool>, borders: [Border]) -> List<Int> {
  proved require is_settled(decided, borders)
  claim covers(result, borders) and are_useful(result, borders) and are_apart(result, borders)

  named = borders
    .filter(border => border.reverses)
    .map(border => if decided[border.smaller] { border.smaller } else { border.larger })
  prove every district in named { decided.get(district) == true }
  Set.of(named).keys()
}

// A district, and whether it gets a reverser.
type Decision = (Int, Bool)

fn decide(edit decided: Map<Int, Bool>, forced: Set<Decision>) {
  claim every district: Int {
    if forced.has((district, true)) or forced.has((district, false)) {
      decided.get(district) is some(is_named) and forced.has((district, is_named))
    } else {
      decided.get(district) == (old decided).get(district)
    }
  }

  for (district, is_named) in forced {
    invariant every other: Int {
      if (forced.has((other, true)) and not _rest.has((other, true)))
          or (forced.has((other, false)) and not _rest.has((other, false))) {
        decided.get(other) is some(value) and forced.has((other, value))
      } else {
        decided.get(other) == (old decided).get(other)
      }
    }

    decided[district] = is_named
  }
}

fn borders_by_district(borders: [Border]) -> Map<Int, List<Border>> {
  claim is_index_of(result, borders)

  var beside = Map<Int, List<Border>>()
  for index, border in borders {
    invariant is_index_of(beside, borders[..index])

    beside.get_or_insert(border.smaller, []).push(border)
    beside.get_or_insert(border.larger, []).push(border)
  }

  beside
}

// A reverser rules one out across each of its borders. A district without one needs one across each
// border that reverses.
fn effects_of(cause: Decision, beside: Map<Int, List<Border>>) -> List<Decision> {
  claim every effect: Decision {
    result.has(effect)
      == (beside.get(cause.0) is some(borders)
        and any border in borders { forces(border, cause, effect) })
  }

  (district, is_named) = cause
  borders = beside.get(district) else return []
  borders
    .filter(border => is_named or border.reverses)
    .map(border => (border.across_from(district), not is_named))
}

fn Border.across_from(self, district: Int) -> Int {
  if district == @smaller { @larger } else { @smaller }
}

// All that follows from a decision, or none if that contradicts itself.
fn forced_by(
  start: Decision,
  beside: Map<Int, List<Border>>,
  borders: ProofOnly<List<Border>>,
) -> Set<Decision>? {
  proved require is_index_of(beside, borders)
  claim if result is some(forced) { forced.has(start) and is_complete(forced, borders) }
  claim if result is some(forced) {
    every district: Int {
      not (forced.has((district, true)) and forced.has((district, false)))
    }
  }

  claim if result is none {
    every named: List<Int> {
      not (covers(named, borders) and are_apart(named, borders) and named.has(start.0) == start.1)
    }
  }

  forced = graph.reachable([start], cause => effects_of(cause, beside))
  spec order = forced.keys()
  prove follow_in_order(order, start, borders)
  prove every named: List<Int> {
    if covers(named, borders) and are_apart(named, borders) and named.has(start.0) == start.1 {
      every decision in order { named.has(decision.0) == decision.1 }
    }
  } by {
    every_choice_agrees(named, borders, start, order, order.size)
  }

  prove is_complete(forced, borders)

  if forced.any(((district, is_named)) => forced.has((district, not is_named))) { return none }
  forced
}
