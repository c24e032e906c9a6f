import ./sample_edits {
  connect, connect_missing, disconnect, hand_over, insulate, lift, place, turn,
}
import ./samples {
  at, double, layout_of, spot, straight, turnout, turnout_balloon, turnout_balloon_joints,
}

test "a balloon loop can't be ready until it has two gaps" {
  var layout = layout_of(turnout_balloon(), turnout_balloon_joints)
  for gap in ["0.b-1.a", "5.b-0.c"] {
    expect layout.mark_ready(layout.revision) fails :has_problems
    layout.merge([insulate(gap)], layout.revision)
  }

  layout.mark_ready(layout.revision)
  expect layout.is_marked
}

test "a balloon loop can't be ready by leaving out its last joint" {
  var layout = layout_of(turnout_balloon(), turnout_balloon_joints)
  layout.merge([disconnect("5.b-0.c")], layout.revision)
  expect layout.mark_ready(layout.revision) fails :has_problems
}

test "a correction takes the mark away, and the old revision can't get it back" {
  var layout = layout_of([straight()], "")
  seen = layout.revision
  layout.mark_ready(seen)
  layout.put("0", straight(1001))
  expect not layout.is_marked
  expect layout.mark_ready(seen) fails :changed_since
}

test "a correction, a turn and two connections from the same revision all merge" {
  var layout = layout_of(List.filled(3, straight()), "")
  seen = layout.revision
  layout.put("0", straight(1200))
  for change in [connect("1.a-0.b"), turn("0"), connect("2.b-0.a")] { layout.merge([change], seen) }
  expect spot(layout.plan, "1") == at(5000, 6200, 90)
    and spot(layout.plan, "2") == at(5000, 4000, 90)
}

test "the second planner to move a section has to look again" {
  var layout = layout_of([straight(), straight()], "0.b-1.a")
  seen = layout.revision
  layout.merge([turn("0")], seen)
  second = each(turn("0"), place("1", 9000), lift("1"))
  expect layout.merge([second], seen) fails EditRefused { index: 0, reason: :moved_since }
  expect layout.merge([second], layout.revision + 1) fails Refusal.no_such_revision
  layout.merge([second], layout.revision)
}

test "a batch with one bad edit changes nothing" {
  before = layout_of(List.filled(3, straight()), "")
  var layout = copy before
  expect layout.merge([connect("1.a-0.b"), connect("2.a-0.b")], layout.revision) fails EditRefused {
    index: 1,
    reason: :end_in_use,
  }

  expect layout == before
}

// Modules 0, 1 and 2 are a line that starts at (1000, 1000), and 3 and 4 are spare.
fn line() -> Layout {
  var layout = layout_of(List.filled(5, straight()), "1.a-0.b 2.a-1.b")
  layout.merge([place("0", 1000, 1000)], layout.revision)
  layout
}

test "joining a spare module to a line doesn't count as moving the line" {
  var layout = line()
  seen = layout.revision
  layout.merge([connect("2.b-3.a")], seen)
  layout.merge([turn("0")], seen)
  expect spot(layout.plan, "0") == at(1000, 1000, 90)
    and spot(layout.plan, "3") == at(1000, 4000, 90)
}

test "one request can join two sections and turn them" {
  var layout = line()
  layout.merge([place("3", 5000)], layout.revision)
  layout.merge([connect("2.b-3.a"), turn("3")], layout.revision)
  expect spot(layout.plan, "3") == at(5000, 5000, 90)
    and spot(layout.plan, "0") == at(5000, 2000, 90)
}

test "an old edit can't carry off a section that left the hall before it was joined on" {
  var layout = line()
  layout.merge([place("3", 5000)], layout.revision)
  seen = layout.revision
  if each(true, false) {
    layout.merge([lift("3")], seen)
  } else {
    layout.withdraw(["3"])
    layout.put("3", straight())
  }

  seen_spare = layout.revision
  layout.merge([connect("3.a-2.b")], seen_spare)
  expect layout.merge([lift("0")], seen) fails EditRefused { index: 0, reason: :moved_since }
  layout.merge([lift("0")], seen_spare)
}

test "an old edit can't carry off a section by making a joint to what it was joined to" {
  var layout = layout_of(List.filled(4, straight()), "1.a-0.b")
  layout.merge([place("2", 9000), place("3", 15_000)], layout.revision)
  seen = layout.revision
  layout.merge([connect("3.a-2.b")], seen)
  expect layout.merge([hand_over("1.a-2.a")], seen) fails EditRefused {
    index: 0,
    reason: :moved_since,
  }

  expect layout.merge([connect("1.b-2.a"), lift("1")], seen) fails EditRefused {
    index: 1,
    reason: :moved_since,
  }

  layout.merge([connect("2.a-1.b")], seen)  // The edit of a joint is accepted by itself.
}

test "an old edit can't carry off a section that connect_missing has just joined on" {
  var layout = line()
  layout.merge([place("3", 9000), place("0", 1000)], layout.revision)
  seen = layout.revision
  if each(true, false) {
    layout.merge([place("3", 4030)], seen)
  } else {
    layout.put("2", straight(5970))
  }

  edits = [connect_missing(), each(place("0", 0), turn("0"), lift("0"), hand_over("1.a-4.a"))]
  expect layout.merge(edits, seen) fails EditRefused { index: 1, reason: :moved_since }

  // It's accepted by itself, or from a planner who has seen the missing joint.
  if each(true, false) {
    layout.merge([connect_missing()], seen)
  } else {
    layout.merge(edits, layout.revision)
  }

  expect layout.plan.share_a_section(["2"], ["3"])
}

test "an old edit can follow a connect_missing that joins no other section" {
  var layout = layout_of(List.filled(4, double()), "1.a-0.b")
  layout.merge([place("2", 15_000)], layout.revision)
  seen = layout.revision
  layout.merge([connect("3.a-1.b")], seen)
  layout.merge([connect_missing(), turn("0")], seen)
  expect layout.plan.railway.joints.size == 4 and spot(layout.plan, "3") == at(5000, 7000, 90)
}

test "an old connect_missing and a move can't carry off a module that has been placed since" {
  var layout = layout_of(List.filled(4, straight()), "")
  seen = layout.revision
  layout.merge([place("1", 6030)], seen)
  edits = [connect_missing(), each(lift("0"), turn("0"), place("0", 0), place("0", 5000))]
  expect layout.merge(edits, seen) fails EditRefused { index: 1, reason: :moved_since }
}

// Module 0 is in the hall, with these joints. Since the revision that's returned, another planner
// has stood 1 and 2 there as a section of their own.
fn with_new_section(joints: Str) -> (Layout, Int) {
  var layout = layout_of(List.filled(4, straight()), joints)
  seen = layout.revision
  layout.merge([place("2", 20_000, 9000), connect("1.b-2.a")], seen)
  (layout, seen)
}

test "an old connect and a move can't carry off a section that has been placed since" {
  (now, seen) = with_new_section("")
  var layout = copy now
  edits = [connect("1.a-0.b"), each(lift("0"), turn("0"), place("0", 0))]
  expect layout.merge(edits, seen) fails EditRefused { index: 1, reason: :moved_since }

  (part, revision) = each((edits[..1], seen), (edits[1..], seen), (edits[..], now.revision))
  expect layout.merge(part, revision) succeeds
}

test "an old replacement can't drag in a section that has been placed since" {
  (now, seen) = with_new_section("3.a-0.b")
  var layout = copy now
  expect layout.merge([hand_over("3.a-1.a")], seen) fails EditRefused {
    index: 0,
    reason: :moved_since,
  }
}

test "an old replacement can use a spare module, whatever else has been placed since" {
  var layout = layout_of(List.filled(4, straight()), "3.a-0.b")
  seen = layout.revision
  layout.merge([place("2", 20_000)], seen)
  expect layout.merge([hand_over("3.a-1.a")], seen) succeeds
}

test "an old replacement can follow a connect of a new section, if that stays still" {
  (now, seen) = with_new_section("3.a-0.b")
  var layout = copy now
  expect layout.merge([connect("1.a-0.a"), hand_over("3.a-3.b")], seen) succeeds
}

test "a module that the planner didn't see standing apart can come and go" {
  var layout = line()
  seen = layout.revision
  changes = each(
    [place("3", 5000), lift("3"), connect("3.a-2.b")],
    [disconnect("2.a-1.b"), lift("2"), connect("2.a-1.b")],
    [hand_over("2.a-3.a"), hand_over("3.a-2.a"), connect("3.a-2.b")],
  )

  for change in changes { layout.merge([change], layout.revision) }
  expect layout.merge([turn("0")], seen) succeeds
}

test "an old replacement can use a module that stood apart, even if it has been lifted" {
  var layout = line()
  layout.merge([place("3", 5000)], layout.revision)
  seen = layout.revision
  layout.merge([each(place("4", 9000), lift("3"))], seen)
  layout.merge([hand_over("2.a-3.a")], seen)
  expect spot(layout.plan, "3") == at(3000, 1000, 0)
}

test "an old replacement can't use a section in the hall that has been moved or extended" {
  var layout = line()
  layout.merge([place("3", 5000)], layout.revision)
  seen = layout.revision
  layout.merge([each(turn("3"), connect("4.a-3.b"))], seen)
  expect layout.merge([hand_over("2.a-3.a")], seen) fails EditRefused {
    index: 0,
    reason: :moved_since,
  }
}

test "a layout that was saved without sightings has them from its latest revision on" {
  var layout = line()
  layout.merge([place("3", 5000)], layout.revision)
  layout.sightings = Sightings()
  seen = layout.revision
  layout.merge([lift("3")], seen)
  layout.merge([connect("3.a-2.b")], seen)
  expect layout.merge([lift("0")], seen) fails EditRefused { index: 0, reason: :moved_since }
}

test "an earlier join doesn't get a harmless old edit refused" {
  var layout = line()
  for change in [place("3", 5000), connect("3.a-2.b")] { layout.merge([change], layout.revision) }
  seen = layout.revision
  for change in [place("4", 9000), lift("4"), connect("4.a-3.b")] {
    layout.merge([change], layout.revision)
  }

  expect layout.merge(
    [each(place("0", 0), turn("0"), lift("0"), hand_over("0.b-0.a"))],
    seen,
  ) succeeds
}

test "a module that the planner saw spare can be joined on, though it stood before and after" {
  var layout = line()
  for change in [place("3", 5000), place("4", 9000), lift("3")] {
    layout.merge([change], layout.revision)
  }

  seen = layout.revision
  for change in [connect("3.a-2.b"), turn("4")] { layout.merge([change], layout.revision) }
  expect layout.merge([turn("0")], seen) succeeds
}

test "the second planner to swap a turnout's branches doesn't swap them back" {
  var layout = layout_of([straight(), turnout(), straight(), straight()], "1.a-0.b 2.a-1.b 3.a-1.c")
  (seen, swap_branches) = (layout.revision, hand_over("1.a-1.a 1.b-1.c 1.c-1.b"))
  layout.merge([swap_branches], seen)
  expect layout.merge([swap_branches], seen) fails EditRefused { index: 0, reason: :moved_since }
}

test "the second planner to turn a spare module end for end doesn't turn it back" {
  var layout = line()
  layout.merge([lift("0")], layout.revision)
  (seen, flip) = (layout.revision, hand_over("1.a-1.b 1.b-1.a"))
  layout.merge([flip], seen)
  expect layout.merge([flip], seen) fails EditRefused { index: 0, reason: :moved_since }
}
