// Modules and edits that are drawn at random. An edit is drawn to fit a plan, so most are accepted.
import random { Rng }
import ./edits { ConnectMissing, Disconnect, Edit, Insulate, Place, Replace, Turn }
import ./layout { Layout }
import ./modules { Angle, Degrees, Module, Position, Track, TrackLength }
import ./plan { Handover }
import ./railway { End, Joint, Railway }
import ./sample_edits { lift, place }
import ./samples { at, layout_of, turnout, with_tracks }
import ./wiring { Wiring }

pub fn one_of<T: Copy>(edit rng: Rng, items: [T]) -> T { items[rng.below(items.size)] }

pub fn angle(edit rng: Rng) -> Angle { Degrees.units(rng.between(-360_000, 360_000)) }

pub fn position(edit rng: Rng) -> Position {
  at(rng.between(-3000, 3000), rng.between(-3000, 3000), angle(edit rng))
}

// A turnout whose ends are anywhere. No loop of these meets, so it shows which joint closes one.
pub fn module(edit rng: Rng) -> Module {
  ends = Map.of(turnout().ends.keys(), label => (label, position(edit rng)))
  Module { ..turnout(), ends }
}

// The modules that these joints lead to from `id`, found without the program's forests.
pub fn section_of(joints: [Joint], id: Str) -> Set<Text> {
  var found = Set<Text>()
  found.add(id)
  while joints.first_where(joint => found.has(joint.from.module) != found.has(joint.to.module))
      is some(joint) {
    found.extend([joint.from.module, joint.to.module])
  }

  found
}

fn ends_of(railway: Railway) -> List<End> {
  railway.modules.keys()
    .flat_map(id => railway.modules[id].ends.map((end, _) => End { module: id, end }))
}

pub fn partner(railway: Railway, end: End) -> End? {
  railway.joint_at(end).map(joint => joint.partner_of(end))
}

// A joint between two free ends, if there are two.
pub fn joint(edit rng: Rng, railway: Railway) -> Joint? {
  free = ends_of(railway).filter(end => partner(railway, end) is none)
  if free.size < 2 { return none }
  pair = rng.sample(free, 2)
  Joint { from: pair[0], to: pair[1], insulated: rng.chance(0.5) }
}

// Cuts out one or two modules, and gives their joints to any ends that are then free, including
// their own.
fn replacement(edit rng: Rng, railway: Railway) -> Edit? {
  outgoing = rng.sample(railway.modules.keys(), rng.between(1, 2))
  cuts = ends_of(railway).filter(end => {
    outgoing.has(end.module)
      and partner(railway, end) is some(other)
      and not outgoing.has(other.module)
  })

  if cuts.is_empty() { return none }
  free = cuts + ends_of(railway).filter(end => partner(railway, end) is none)
  (from, to) = (rng.sample(cuts, cuts.size), rng.sample(free, cuts.size))
  :replace(Replace { ends: List.filled_by(cuts.size, i => Handover { from: from[i], to: to[i] }) })
}

pub type Kind = place | turn | lift | connect | connect_missing | disconnect | insulate | replace

// This is none if the railway has no ends or joints for such an edit.
pub fn edit_of_kind(edit rng: Rng, railway: Railway, kind: Kind) -> Edit? {
  id = one_of(edit rng, railway.modules.keys())
  joined = rng.choice(ends_of(railway).filter(end => partner(railway, end) is not none))
  match kind {
    :place => :place(Place { module: id, at: position(edit rng) })
    :turn => :turn(Turn { module: id, degrees: angle(edit rng) })
    :lift => lift(id)
    :connect => :connect(try joint(edit rng, railway))
    :connect_missing => :connect_missing(ConnectMissing { insulated: rng.chance(0.5) })
    :disconnect =>
      :disconnect(Disconnect { from: try joined, to: try partner(railway, try joined) })
    :insulate => :insulate(Insulate {
      from: try joined,
      to: try partner(railway, try joined),
      insulated: rng.chance(0.5),
    })
    :replace => replacement(edit rng, railway)
  }
}

// This favors placing and connecting, so that the hall fills up and loops form.
pub fn any_edit(edit rng: Rng, railway: Railway) -> Edit {
  loop {
    kind = if rng.chance(0.3) {
      one_of(edit rng, [Kind.place, :connect, :connect])
    } else {
      one_of(edit rng, Kind.all)
    }

    return edit_of_kind(edit rng, railway, kind) else continue
  }
}

// ## Layouts that are joined at random

// Module 0 is in the hall, and half of the time so is module 1, as a section of its own.
pub fn unjoined_layout(edit rng: Rng, modules: [Module]) -> Layout {
  var layout = layout_of(modules, "")
  if rng.chance(0.5) { layout.merge([place("1", 0, 0)], layout.revision) }
  layout
}

// Draws a joint this many times, or until the free ends run out. For each, `planner` gives the
// layout to go on with, or none to leave the joint out.
pub fn joined_at_random(
  edit rng: Rng,
  take start: Layout,
  times: Int,
  planner: fn(edit Rng, Layout, Joint) -> Layout?,
) -> Layout {
  var layout = start
  for _ in 0..times {
    drawn = joint(edit rng, layout.plan.railway) else break
    layout = planner(edit rng, layout, drawn) else continue
  }

  layout
}

pub fn with_joint(take layout: Layout, made: Joint) -> Layout {
  layout.merge([:connect(made)], layout.revision)
  layout
}

// Its tracks are a few millimeters long, so that runs often tie. Some are unmeasured, and may be 0.
fn short_junction(edit rng: Rng) -> Module {
  plain = ["a-b", "a-b a-b", "a-b a-c", "a-b a-c", "a-b a-c a-d", "a-b a-d c-b", "a-b c-d"]
  odd = ["a-stop b-stop", "a-b a-c b~c", "a-b b~b", "a~b a~b", "a-b b~stop"]
  junction =
    with_tracks(if rng.chance(0.85) { one_of(edit rng, plain) } else { one_of(edit rng, odd) })
  ends = Map.of(junction.ends.keys(), label => (label, at(rng.below(5), rng.below(5), 0)))
  tracks =
    junction.tracks.map(track => Track { ..track, length_mm: TrackLength.of(rng.between(-2, 9)) })
  Module { ..junction, ends, tracks }
}

// Junctions that are joined at random, mostly across gaps, and seldom so as to short. Some sections
// may be spare, and there may be two in the hall.
pub fn short_junctions(edit rng: Rng) -> Layout {
  count = rng.between(3, 9)
  start = unjoined_layout(edit rng, List.filled_by(count, _ => short_junction(edit rng)))
  joined_at_random(edit rng, start, rng.between(count, 2 * count), (dice, layout, drawn) => {
    next = with_joint(layout, Joint { ..drawn, insulated: dice.chance(0.8) })
    if Wiring.of(next.plan.railway).faults.is_empty() or dice.chance(0.03) { next } else { none }
  })
}
