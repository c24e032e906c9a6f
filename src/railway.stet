// Which modules a layout has, and how their ends are joined. Nothing here knows where they stand.
import json { Json }
import server/store
import ./modules { Label, Module, Position }
import ./refusal { Refusal }

pub const max_modules = 500

// One end of one module.
pub data End is Json { module: Text, end: Label }

// An insulated joint has a gap in both rails, and passes no power.
pub data Joint is Json { from: End, to: End, insulated: Bool = false }

pub fn Joint.has(self, end: End) -> Bool { @from == end or @to == end }

pub fn Joint.partner_of(self, end: End) -> End {
  require @has(end)

  if @from == end { @to } else { @from }
}

pub type Railway {
  pub readonly modules: Map<Text, Frozen<Module>> = Map(),  // by id, so none can appear twice
  pub readonly joints: List<Joint> = [],                    // oldest first
}
  // Each joint is between two different ends that really exist.
  claim every joint in @joints {
    joint.from != joint.to and has_end(@modules, joint.from) and has_end(@modules, joint.to)
  }

  // No end has two partners.
  // allow(slow-guard): only the store reads a Railway, and a full one has 2,000 joints.
  claim every i in 0..@joints.size {
    every j in 0..i { not share_an_end(@joints[i], @joints[j]) }
  }

pub Railway is store.Row

spec fn share_an_end(a: Joint, b: Joint) -> Bool {
  a.from == b.from or a.from == b.to or a.to == b.from or a.to == b.to
}

fn has_end(modules: Map<Text, Frozen<Module>>, end: End) -> Bool {
  modules.get(end.module) is some(module) and module.ends.has(end.end)
}

pub fn Railway.new() -> Railway { Railway {} }

pub fn Railway.joint_at(self, end: End) -> Joint? { @joints.first_where(joint => joint.has(end)) }

// Where an end is on its own module.
pub fn Railway.position_of(self, end: End) -> Position { @modules[end.module].ends[end.end] }

// The `has_reverser` tracks that end here, each as its module and its number.
pub fn Railway.reversers_at(self, end: End) -> List<(Text, Size)> {
  var found = List<(Text, Size)>()
  for number, track in @modules[end.module].tracks {
    if track.has_reverser and (track.from == end.end or track.to == end.end) {
      found.push((end.module, number))
    }
  }

  found
}

// There's room for this module, and it still has each of its ends that's joined.
pub spec fn Railway.can_take(self, id: Str, module: Module) -> Bool {
  (@modules.has(id) or @modules.size < 500) and every joint in @joints {
    (joint.from.module != id or module.ends.has(joint.from.end))
      and (joint.to.module != id or module.ends.has(joint.to.end))
  }
}

// This module has these measurements, and every other is as it was.
pub spec fn has_taken_only(after: Railway, before: Railway, id: Str, module: Module) -> Bool {
  after.modules.get(id)?.value == module and every other: Text {
    other == id or after.modules.get(other) == before.modules.get(other)
  }
}

// Adds a module, or gives it new measurements.
pub fn Railway.put(edit self, id: Str, module: Module) {
  claim @joints == old @joints
  claim succeeds == (old self).can_take(id, module)
  claim if succeeds { has_taken_only(self, old self, id, module) }

  if not @modules.has(id) and @modules.size >= max_modules { fail Refusal.layout_full }
  loses_a_joint = @joints.any(joint => {
    (joint.from.module == id and not module.ends.has(joint.from.end))
      or (joint.to.module == id and not module.ends.has(joint.to.end))
  })

  if loses_a_joint { fail Refusal.end_in_use }
  @modules[id] = Frozen.of(module)
}

// Just these modules have gone. The others and every joint between them are as they were, and
// there's no new one.
pub spec fn has_lost_only(after: Railway, before: Railway, ids: [Text]) -> Bool {
  keeps_modules = every id: Text {
    after.modules.get(id) == if ids.has(id) { none } else { before.modules.get(id) }
  }

  keeps_modules and every joint: Joint {
    after.joints.has(joint)
      == (before.joints.has(joint)
        and not ids.has(joint.from.module)
        and not ids.has(joint.to.module))
  }
}

pub fn Railway.withdraw(edit self, ids: [Text]) {
  claim has_lost_only(self, old self, ids)

  @joints.retain(joint => not ids.has(joint.from.module) and not ids.has(joint.to.module))
  @modules.retain((id, _) => not ids.has(id))
}

pub fn Railway.connect(edit self, joint: Joint) {
  claim @joints == if succeeds { old @joints + [joint] } else { old @joints }

  // Any two free ends can be joined.
  claim succeeds
    == (joint.from != joint.to and (old self).is_free(joint.from) and (old self).is_free(joint.to))

  if not has_end(@modules, joint.from) or not has_end(@modules, joint.to) {
    fail Refusal.no_such_end
  }

  if joint.from == joint.to { fail Refusal.same_end }
  if @joints.any(other => other.has(joint.from) or other.has(joint.to)) { fail Refusal.end_in_use }
  @joints.push(joint)
}

pub spec fn Railway.is_free(self, end: End) -> Bool {
  has_end(@modules, end) and every joint in @joints { joint.from != end and joint.to != end }
}

// Both ends are named, so that a planner can't undo a joint that someone else has made since.
fn Railway.find_joint(self, a: End, b: End) -> Size {
  @joints.find_where(joint => a != b and joint.has(a) and joint.has(b)) else fail Refusal.not_joined
}

pub spec fn Joint.is_between(self, a: End, b: End) -> Bool {
  (@from == a and @to == b) or (@from == b and @to == a)
}

pub fn Railway.disconnect(edit self, a: End, b: End) {
  claim succeeds == any joint in old @joints { joint.is_between(a, b) }
  claim every joint: Joint {
    @joints.has(joint) == ((old @joints).has(joint) and not joint.is_between(a, b))
  }

  _ = @joints.remove(@find_joint(a, b))
}

pub fn Railway.insulate(edit self, a: End, b: End, insulated: Bool) {
  claim succeeds == any joint in old @joints { joint.is_between(a, b) }
  claim @joints == (old @joints).map(joint => {
    if joint.is_between(a, b) { Joint { ..joint, insulated } } else { joint }
  })

  index = @find_joint(a, b)
  @joints[index].insulated = insulated
}
