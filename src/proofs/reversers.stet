// Why the search for reversers that don't face each other misses no choice.
part of reversers

spec fn forces(border: Border, cause: Decision, effect: Decision) -> Bool {
  (cause.1 or border.reverses) and effect == (border.across_from(cause.0), not cause.1)
}

spec fn is_index_of(beside: Map<Int, List<Border>>, borders: [Border]) -> Bool {
  every district: Int, border: Border {
    (beside.get(district) is some(listed) and listed.has(border))
      == (borders.has(border) and border.is_beside(district))
  }
}

spec fn is_complete(forced: Set<Decision>, borders: [Border]) -> Bool {
  every border in borders {
    (a, b) = (border.smaller, border.larger)
    (not forced.has((a, true)) or forced.has((b, false)))
      and (not forced.has((b, true)) or forced.has((a, false)))
      and (not border.reverses
        or ((not forced.has((a, false)) or forced.has((b, true)))
          and (not forced.has((b, false)) or forced.has((a, true)))))
  }
}

spec fn is_settled(decided: Map<Int, Bool>, borders: [Border]) -> Bool {
  every border in borders {
    (a, b) = (decided.get(border.smaller), decided.get(border.larger))
    (a != true or b == false)
      and (b != true or a == false)
      and (not border.reverses or ((a != false or b == true) and (b != false or a == true)))
  }
}

spec fn follow_in_order(order: [Decision], start: Decision, borders: [Border]) -> Bool {
  every at in 0..order.size {
    order[at] == start or any earlier in 0..at {
      any border in borders {
        border.is_beside(order[earlier].0) and forces(border, order[earlier], order[at])
      }
    }
  }
}

proof fn every_choice_agrees(
  named: [Int],
  borders: [Border],
  start: Decision,
  order: [Decision],
  count: Int,
) {
  require follow_in_order(order, start, borders), 0 <= count <= order.size
  claim if covers(named, borders) and are_apart(named, borders) and named.has(start.0) == start.1 {
    every at in 0..count { named.has(order[at].0) == order[at].1 }
  }

  if count > 0 { every_choice_agrees(named, borders, start, order, count - 1) }
}
