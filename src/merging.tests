// These tests draw a layout's history, and then try edits from each of its revisions. They keep
// every plan that a planner could have seen, which the layout itself doesn't.
import random { Rng }
import ./draws
import ./edits { Disconnect, Edit, Lift, Place, Replace, Turn }
import ./layout { EditRefused, Layout }
import ./plan { Handover, Plan }
import ./railway { End, Joint }
import ./sample_edits { connect_missing, lift, place, turn }
import ./samples { end, layout_of, spot, turnout }

const ids: List<Text> = ["0", "1", "2", "3"]

type Kind = place | turn | lift | connect | disconnect | replace
type Number = Int where 0 <= it < 4
type Step = (Kind, Number, Number)
type Event = edit_once(Step) | edit_twice(Step, Step) | withdraw_and_bring(Number)
type Events = List<Event> where it.size <= 12

// An end of this module that's joined, or one that's free, if it has such an end.
fn end_of(plan: Plan, id: Str, is_joined: Bool) -> End {
  ends = ["a", "b", "c"].map(label => end("{id}.{label}"))
  ends.first_where(each => (plan.railway.joint_at(each) is not none) == is_joined) else ends[0]
}

// An edit of the module `a`. If it makes a joint, that's with `b`.
fn edit_of(plan: Plan, kind: Kind, a: Str, b: Str) -> Edit {
  (joined, to) = (end_of(plan, a, true), end_of(plan, b, false))
  match kind {
    :place => place(a, 777, 333, 17)
    :turn => turn(a)
    :lift => lift(a)
    :connect => :connect(Joint { from: end_of(plan, a, false), to })
    :disconnect => {
      partner = plan.railway.joint_at(joined).map(joint => joint.partner_of(joined))
      :disconnect(Disconnect { from: joined, to: partner else to })
    }
    :replace => :replace(Replace { ends: [Handover { from: joined, to }] })
  }
}

// Each module that a replacement has cut out, with the revision that it made.
type Replaced = List<(Text, Int)>

fn replaced_by(edits: [Edit], revision: Int) -> Replaced {
  edits
    .filter(change => change is :replace(_))
    .flat_map(change => moved_and_joined(change).0.map(id => (id, revision)))
}

// The layout at each revision. At first, 0 and 1 are joined, 2 stands alone, and 3 is spare.
fn history_of(events: [Event]) -> (List<Layout>, Replaced) {
  var layout = layout_of(List.filled(ids.size, turnout()), "1.a-0.b")
  layout.merge([place("2", 9000, 9000)], layout.revision)
  var history: List<Layout> = [layout], replaced: Replaced = []
  for event in events {
    steps: List<Step> = match event {
      :edit_once(step) => [step]
      :edit_twice(first, second) => [first, second]
      :withdraw_and_bring(number) => {
        layout.withdraw([ids[number]])
        history.push(layout)
        layout.put(ids[number], turnout())
        history.push(layout)
        continue
      }
    }

    edits = steps.map(((kind, a, b)) => edit_of(layout.plan, kind, ids[a], ids[b]))
    layout.merge(edits, layout.revision) catch _ { continue }
    replaced += replaced_by(edits, layout.revision)
    history.push(layout)
  }

  (history, replaced)
}

// The lowest id in a module's section.
fn section_of(plan: Plan, id: Str) -> Text {
  draws.section_of(plan.railway.joints, id).keys().sorted()[0]
}

// The sections in the hall that have any of these modules.
fn standing_sections(plan: Plan, modules: [Text]) -> Set<Text> {
  Set.of(modules.filter(id => spot(plan, id) is not none).map(id => section_of(plan, id)))
}

// If these edits are accepted from a planner who saw `saw`, then the last of them doesn't move both
// a section that they named and another that they saw in the hall.
fn expect_no_surprise(saw: Layout, now: Layout, edits: [Edit], named: [Text]) {
  var before = copy now, after = copy now
  after.merge(edits, saw.revision) catch _ { return }
  before.merge(edits[..edits.size - 1], now.revision)
  moved = standing_sections(
    saw.plan,
    now.plan.railway.modules.keys().filter(id => spot(before.plan, id) != spot(after.plan, id)),
  )
  meant = standing_sections(saw.plan, named)
  expect meant.has_all(moved) or not meant.has_any(moved)
}

test "a planner who saw two sections in the hall never moves both by naming one" (events: Events) {
  set_time_limit(120s)
  (history, _) = history_of(events)
  now = history[history.size - 1]
  for saw in history {
    for a in ids {
      for move in [Kind.place, :turn, :lift] {
        expect_no_surprise(saw, now, [edit_of(now.plan, move, a, a)], [a])
      }

      for b in ids {
        expect_no_surprise(saw, now, [edit_of(now.plan, :replace, a, b)], [a, b])
        edits = [edit_of(now.plan, :connect, a, b), edit_of(now.plan, :turn, a, a)]
        expect_no_surprise(saw, now, edits, [a, b])
      }
    }
  }
}

test "nor do they by way of connect_missing, once the two have been pushed together" (
  events: Events,
  pushed: Number,
  met: Number,
) {
  set_time_limit(120s)
  (history, _) = history_of(events)
  var now = copy history[history.size - 1]

  // Making a joint and undoing it leaves its ends touching.
  (from, to) = (end_of(now.plan, ids[pushed], false), end_of(now.plan, ids[met], false))
  push: List<Edit> = [:connect(Joint { from, to }), :disconnect(Disconnect { from, to })]
  now.merge(push, now.revision) catch EditRefused { .. } { return }
  for saw in history {
    for a in ids {
      for move in [Kind.place, :turn, :lift] {
        edits = [connect_missing(), edit_of(now.plan, move, a, a)]
        expect_no_surprise(saw, now, edits, [a])
      }
    }
  }
}

// Whether a module counts as moved at some revision after the first of these.
fn counts_as_moved(history: [Layout], replaced: Replaced, id: Str) -> Bool {
  var is_moved = false
  for index in 1..history.size {
    (before, after) = (history[index - 1].plan, history[index].plan)
    if before.railway.modules != after.railway.modules {
      // A correction or a withdrawal isn't a planner's move, even if it lets a loop's gap close.
      if not after.railway.modules.has(id) { is_moved = false }
      continue
    }

    section = draws.section_of(after.railway.joints, id).keys()
    if spot(before, id) != spot(after, id) or standing_sections(before, section).size > 1 {
      is_moved = true
    }

    if replaced.has((id, history[index].revision)) { is_moved = true }
  }

  is_moved
}

test "an old edit is refused if its module was moved, or its section joined to another" (
  events: Events,
) {
  set_time_limit(120s)
  (history, replaced) = history_of(events)
  for index, saw in history {
    // Once a module has left the hall, the test above may ask for more refusals.
    has_left = ids.any(id => {
      stood = history[index..].map(layout => spot(layout.plan, id) is not none)
      not stood.is_sorted()
    })

    for id in ids {
      var now = copy history[history.size - 1]
      edits = [edit_of(now.plan, :place, id, id)]
      if counts_as_moved(history[index..], replaced, id) {
        expect now.merge(edits, saw.revision) fails EditRefused { index: 0, reason: :moved_since }
      } else if not has_left {
        expect now.merge(edits, saw.revision) succeeds
      }
    }
  }
}

test "a gap that a withdrawal closes doesn't count as a move" {
  (history, _) = history_of([:edit_once((:connect, 1, 2)), :edit_once((:connect, 0, 2))])
  saw = history[history.size - 1]
  var now = copy saw
  now.withdraw(["1"])
  expect spot(now.plan, "0") != spot(saw.plan, "0")
  expect now.merge([edit_of(now.plan, :place, "0", "0")], saw.revision) succeeds
}

// ## Longer histories, with every kind of edit

// The layout at each revision. Requests have up to three edits, and owners correct and withdraw.
fn drawn_history(edit rng: Rng) -> (List<Layout>, Replaced) {
  var layout = layout_of(List.filled(rng.between(3, 6), turnout()), "")
  var history: List<Layout> = [layout], replaced: Replaced = []
  for _ in 0..rng.between(1, 30) {
    id = draws.one_of(edit rng, layout.plan.railway.modules.keys())
    if rng.chance(0.15) {
      if rng.chance(0.5) {
        layout.withdraw([id])
        history.push(layout)
      }

      layout.put(id, draws.module(edit rng))
    } else {
      count = draws.one_of(edit rng, [1, 1, 1, 2, 3])
      edits = List.filled_by(count, _ => draws.any_edit(edit rng, layout.plan.railway))
      layout.merge(edits, layout.revision) catch EditRefused { .. } { continue }
      replaced += replaced_by(edits, layout.revision)
    }

    history.push(layout)
  }

  (history, replaced)
}

type Outcome = merged(Layout) | refused(EditRefused)

fn outcome_of(now: Layout, edits: [Edit], seen: Int) -> Outcome {
  var layout = copy now
  layout.merge(edits, seen) catch EditRefused(refusal) { return :refused(refusal) }
  :merged(layout)
}

test "edits of joints do the same from any revision as from the latest" (seed: Int) {
  set_time_limit(120s)
  var rng = random.new(seed)
  (history, _) = drawn_history(edit rng)
  now = history[history.size - 1]
  for saw in history {
    kinds = rng.sample(
      [draws.Kind.connect, :connect, :connect_missing, :disconnect, :insulate],
      rng.between(1, 3),
    )
    edits = kinds.filter_map(kind => draws.edit_of_kind(edit rng, saw.plan.railway, kind))
    expect outcome_of(now, edits, saw.revision) == outcome_of(now, edits, now.revision)
  }
}

test "a request from the latest revision just makes its edits in order" (seed: Int) {
  set_time_limit(120s)
  var rng = random.new(seed)
  (history, _) = drawn_history(edit rng)
  for now in history {
    var plan = copy now.plan, edits = List<Edit>()
    for _ in 0..3 {
      change = draws.any_edit(edit rng, plan.railway)
      change.apply_to(edit plan) catch :not_in_hall { continue }
      edits.push(change)
    }

    expect outcome_of(now, edits, now.revision) is :merged(after) and after.plan == plan
  }
}

// The modules in this one's section that have been out of it at the first revision or since.
fn joined_on(history: [Layout], id: Str) -> List<Text> {
  sections = history.map(layout => draws.section_of(layout.plan.railway.joints, id))
  sections[sections.size - 1].keys().filter(other => not sections.all(each => each.has(other)))
}

// The modules that are standing, if the hall has several sections.
fn standing_apart(layout: Layout) -> List<Text> {
  standing = layout.plan.poses().keys()
  if Set.of(standing.map(id => section_of(layout.plan, id))).size > 1 { standing } else { [] }
}

// The modules that an edit would move, and those whose sections it would join to something.
fn moved_and_joined(change: Edit) -> (List<Text>, List<Text>) {
  match change {
    :place(Place { module, .. }) | :turn(Turn { module, .. }) | :lift(Lift { module }) =>
      ([module], [])
    :replace(Replace { ends }) =>
      (ends.map(each => each.from.module), ends.map(each => each.to.module))
    :connect(joint) => ([], [joint.from.module, joint.to.module])
    :connect_missing(_) | :disconnect(_) | :insulate(_) => ([], [])
  }
}

// Nothing that the edit would move has been moved since the first revision, and nothing that stood
// apart at that revision has been joined to what it names.
fn is_harmless(history: [Layout], replaced: Replaced, change: Edit) -> Bool {
  (moved, joined) = moved_and_joined(change)
  apart = standing_apart(history[0])
  not moved.any(id => counts_as_moved(history, replaced, id))
    and not (moved + joined).any(id => joined_on(history, id).any(other => apart.has(other)))
}

// The position of the first edit that would take along a module which a planner has moved since the
// first revision, and which now stands in another section than those that the edit is meant to
// move.
fn first_to_carry_off(history: [Layout], replaced: Replaced, edits: [Edit]) -> Size? {
  now = history[history.size - 1].plan
  var plan = copy now
  for index, change in edits {
    (meant, before) = (moved_and_joined(change).0, copy plan)
    change.apply_to(edit plan) catch _ { return none }
    if meant.is_empty() { continue }
    for id, _ in now.poses() {
      is_taken = spot(before, id) != spot(plan, id)
        or (change is not :replace(_) and section_of(before, id) == section_of(before, meant[0]))
      if is_taken
          and meant.all(own => section_of(now, own) != section_of(now, id))
          and counts_as_moved(history, replaced, id) {
        return index
      }
    }
  }

  none
}

// Whether connect_missing would join a module that stood apart in `saw` to one that a move names.
fn is_joined_unknowingly(saw: Layout, now: Layout, change: Edit) -> Bool {
  var plan = copy now.plan
  connect_missing().apply_to(edit plan)
  (moved, joined) = moved_and_joined(change)
  not moved.is_empty() and (moved + joined).any(id => standing_apart(saw).any(other => {
    section_of(now.plan, id) != section_of(now.plan, other)
      and section_of(plan, id) == section_of(plan, other)
  }))
}

// One or two edits that are each harmless are refused for their age in just those two cases.
fn outcome_of_harmless(history: [Layout], replaced: Replaced, edits: [Edit]) -> Outcome {
  now = history[history.size - 1]
  if history.size > 1
      and edits is [:connect_missing(_), next]
      and is_joined_unknowingly(history[0], now, next) {
    return :refused(EditRefused { index: 1, reason: :moved_since })
  }

  index =
    first_to_carry_off(history, replaced, edits) else return outcome_of(now, edits, now.revision)
  :refused(EditRefused { index, reason: :moved_since })
}

test "harmless old edits do as they would from the latest revision, unless they carry a module off" (
  seed: Int,
) {
  set_time_limit(120s)
  var rng = random.new(seed)
  (history, replaced) = drawn_history(edit rng)
  now = history[history.size - 1]
  for index, saw in history {
    drawn = draws.Kind.all.filter_map(kind => draws.edit_of_kind(edit rng, saw.plan.railway, kind))
    harmless = drawn.filter(change => is_harmless(history[index..], replaced, change))
    var requests: List<List<Edit>> = [rng.sample(harmless, 2)]
    for change in harmless { requests.push([change]) }
    for edits in requests {
      expect outcome_of(now, edits, saw.revision)
        == outcome_of_harmless(history[index..], replaced, edits)
    }
  }
}

test "no old request carries off a separate section that has been placed or moved since" (
  seed: Int,
) {
  set_time_limit(120s)
  var rng = random.new(seed)
  (history, replaced) = drawn_history(edit rng)
  now = history[history.size - 1]
  for index, saw in history {
    for move in [draws.Kind.place, :turn, :lift, :replace] {
      lead_up = [draws.Kind.connect, :connect, :connect_missing, :disconnect, :replace]
      edits = (rng.sample(lead_up, rng.between(0, 2)) + [move]).filter_map(
        kind => draws.edit_of_kind(edit rng, now.plan.railway, kind)
      )
      carrier = first_to_carry_off(history[index..], replaced, edits) else continue

      // An earlier edit may be too old for another reason.
      expect outcome_of(now, edits, saw.revision) is :refused(refusal)
        and refusal.reason is :moved_since
        and refusal.index <= carrier
    }
  }
}

test "any old move is refused if its module was moved, or would take another section along" (
  seed: Int,
) {
  set_time_limit(120s)
  var rng = random.new(seed)
  (history, replaced) = drawn_history(edit rng)
  now = history[history.size - 1]
  for index, saw in history {
    apart = standing_apart(saw)
    for kind in [draws.Kind.place, :turn, :lift, :replace] {
      change = draws.edit_of_kind(edit rng, now.plan.railway, kind) else continue
      (moved, joined) = moved_and_joined(change)
      takes_another = (moved + joined).any(id => apart.any(other => {
        section_of(saw.plan, id) != section_of(saw.plan, other)
          and section_of(now.plan, id) == section_of(now.plan, other)
      }))

      if takes_another or moved.any(id => counts_as_moved(history[index..], replaced, id)) {
        expect outcome_of(now, [change], saw.revision)
          is :refused(EditRefused { index: 0, reason: :moved_since })
      }
    }
  }
}

test "of two replacements of one module from the same revision, only the first is made" (
  seed: Int,
) {
  set_time_limit(120s)
  var rng = random.new(seed)
  (history, _) = drawn_history(edit rng)
  for saw in history {
    drawn = List.filled(3, draws.Kind.replace)
      .filter_map(kind => draws.edit_of_kind(edit rng, saw.plan.railway, kind))
    for first in drawn {
      var now = copy saw
      now.merge([first], saw.revision)
      for second in drawn {
        if not Set.of(moved_and_joined(first).0).has_any(Set.of(moved_and_joined(second).0)) {
          continue
        }

        expect outcome_of(now, [second], saw.revision) is :refused(_)
      }
    }
  }
}
