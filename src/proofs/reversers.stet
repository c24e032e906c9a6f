// Why the search for reversers that don't face each other misses no choice.
part of reversers

spec fn forces(gap: Gap, cause: Decision, effect: Decision) -> Bool {
  (cause.1 or gap.reverses) and effect == (gap.across_from(cause.0), not cause.1)
}

spec fn is_index_of(beside: Map<Int, List<Gap>>, gaps: [Gap]) -> Bool {
  every district: Int, gap: Gap {
    (beside.get(district) is some(listed) and listed.has(gap))
      == (gaps.has(gap) and gap.is_beside(district))
  }
}

spec fn is_complete(forced: Set<Decision>, gaps: [Gap]) -> Bool {
  every gap in gaps {
    (a, b) = (gap.smaller, gap.larger)
    (not forced.has((a, true)) or forced.has((b, false)))
      and (not forced.has((b, true)) or forced.has((a, false)))
      and (not gap.reverses
        or ((not forced.has((a, false)) or forced.has((b, true)))
          and (not forced.has((b, false)) or forced.has((a, true)))))
  }
}

spec fn is_settled(decided: Map<Int, Bool>, gaps: [Gap]) -> Bool {
  every gap in gaps {
    (a, b) = (decided.get(gap.smaller), decided.get(gap.larger))
    (a != true or b == false)
      and (b != true or a == false)
      and (not gap.reverses or ((a != false or b == true) and (b != false or a == true)))
  }
}

spec fn follow_in_order(order: [Decision], start: Decision, gaps: [Gap]) -> Bool {
  every at in 0..order.size {
    order[at] == start or any earlier in 0..at {
      any gap in gaps {
        gap.is_beside(order[earlier].0) and forces(gap, order[earlier], order[at])
      }
    }
  }
}

proof fn every_choice_agrees(
  named: [Int],
  gaps: [Gap],
  start: Decision,
  order: [Decision],
  count: Int,
) {
  require follow_in_order(order, start, gaps), 0 <= count <= order.size
  claim if covers(named, gaps) and are_apart(named, gaps) and named.has(start.0) == start.1 {
    every at in 0..count { named.has(order[at].0) == order[at].1 }
  }

  if count > 0 { every_choice_agrees(named, gaps, start, order, count - 1) }
}
