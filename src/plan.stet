// A railway, and where it stands.
//
// A section is a group of modules that are joined together. One that's in the hall has a single
// anchor, which is a module whose pose is stored, and every other pose follows from the joints. A
// section with no anchor is spare.
import json { Json }
import server/store
import ./forest { Visit }
import ./modules { Degrees, Module }
import ./pose { Pose }
import ./railway { End, Joint, Railway }
import ./refusal { Refusal }

pub type Plan { pub readonly railway: Railway, pub readonly anchors: Map<Text, Pose> = Map() }
pub Plan is store.Row

pub fn Plan.new() -> Plan { Plan { railway: Railway() } }

// The modules of the sections that have these modules.
fn Plan.sections_of(self, ids: [Text]) -> Map<Text, Visit<Text>> {
  forest.span(ids, @railway.joints.map(joint => (joint.from.module, joint.to.module)))
}

// Every section, including the spare ones.
pub fn Plan.sections(self) -> List<List<Text>> {
  ids = @railway.modules.keys()
  visits = @sections_of(ids)
  ids.group_by(id => visits[id].root).values()
}

// Whether any of `these` is in the same section as any of `those`.
pub fn Plan.share_a_section(self, these: [Text], those: [Text]) -> Bool {
  if those.is_empty() { return false }
  reached = @sections_of(these)
  those.any(id => reached.has(id))
}

// The anchor of each module in the hall.
pub fn Plan.anchors_by_module(self) -> Map<Text, Text> {
  Map.of_pairs(@sections_of(@anchors.keys()).map((id, visit) => (id, visit.root)))
}

// A section, as the groups of modules that it has from each of several earlier ones.
pub data Join { parts: List<List<Text>> }

// The sections whose modules weren't all in one section in `before`, which has the same modules.
pub fn Plan.joins_since(self, before: Plan) -> List<Join> {
  earlier = before.sections_of(@railway.modules.keys())
  @sections()
    .map(section => Join { parts: section.group_by(id => earlier[id].root).values() })
    .filter(join => join.parts.size > 1)
}

// The modules in the hall. Each anchor begins its section, and any other module comes after one
// that it's joined to.
pub fn Plan.poses(self) -> Map<Text, Pose> { @poses_from(@anchors) }

fn Plan.poses_from(self, anchors: Map<Text, Pose>) -> Map<Text, Pose> {
  var poses = Map<Text, Pose>()
  for id, visit in @sections_of(anchors.keys()) {
    poses[id] = if visit.via is some((neighbor, index)) {
      joint = @railway.joints[index]
      own = if joint.from.module == id { joint.from } else { joint.to }
      poses[neighbor].end(@railway.position_of(joint.partner_of(own)))
        .met_by(@railway.position_of(own))
    } else {
      anchors[id]
    }
  }

  poses
}

// The joints in the hall that no pose was derived from. Each is the newest of a loop, and is where
// any error in that loop shows.
pub fn Plan.closing_joints(self) -> List<Joint> {
  visits = @sections_of(@anchors.keys())
  used = Set.of(visits.filter_map((_, visit) => visit.via.map(via => via.1)))
  var closing = List<Joint>()
  for index, joint in @railway.joints {
    if visits.has(joint.from.module) and not used.has(index) { closing.push(joint) }
  }

  closing
}

// Anchors each section at the first of these that's in it. A section with none becomes spare.
fn Plan.anchor_at(edit self, candidates: [(Text, Pose)]) {
  visits = @sections_of(candidates.map(((id, _)) => id))
  @anchors = Map()
  for (id, pose) in candidates {
    if @railway.modules.has(id) and not @anchors.has(visits[id].root) { @anchors[id] = pose }
  }
}

fn Plan.standing(self) -> List<(Text, Pose)> { @poses().map((id, pose) => (id, pose)) }

// A new module is spare. One that's remeasured pushes its neighbors away from the anchor.
pub fn Plan.put(edit self, id: Str, module: Module) { @railway.put(id, module) }

// The sections that are left behind stay where they stood.
pub fn Plan.withdraw(edit self, ids: [Text]) {
  standing = @standing()
  @railway.withdraw(ids)
  @anchor_at(standing)
}

// The section of `from` moves to meet `to`, unless only `from` is in the hall.
pub fn Plan.connect(edit self, joint: Joint) { @connect_all([joint], still: joint.to.module) }

fn Plan.connect_all(edit self, joints: [Joint], still: Text) {
  claim if succeeds { @railway.joints == old @railway.joints + joints }

  staying = @sections_of([still])
  for index, joint in joints {
    invariant @railway.joints == old @railway.joints + joints[..index]

    @railway.connect(joint)
  }

  @anchor_at(@anchors.map((id, pose) => (id, pose)).sorted_by(((id, _)) => not staying.has(id)))
}

// Does what connecting each in turn would, without finding the sections again for each. Their
// modules have to be in the hall.
pub fn Plan.connect_in_hall(edit self, joints: [Joint]) {
  claim if succeeds { @railway.joints == old @railway.joints + joints }
  claim never fails :moved_since

  if joints.is_empty() { return }
  var anchor_of = @anchors_by_module()
  var stayed = List<Text>()
  for index, joint in joints {
    invariant @railway.joints == old @railway.joints + joints[..index]

    @railway.connect(joint)
    (moving, staying) = (anchor_of[joint.from.module], anchor_of[joint.to.module])
    stayed.push(staying)
    if moving == staying { continue }
    for _, edit anchor in anchor_of {
      if anchor == moving { anchor = staying }
    }
  }

  @anchor_at((stayed.reversed() + @anchors.keys()).map(id => (id, @anchors[id])))
}

// Both sides stay where they stood.
pub fn Plan.disconnect(edit self, a: End, b: End) {
  standing = @standing()
  @railway.disconnect(a, b)
  @anchor_at(standing)
}

pub fn Plan.insulate(edit self, a: End, b: End, insulated: Bool) {
  @railway.insulate(a, b, insulated)
}

// Stands a module at this pose, and its section with it.
pub fn Plan.place(edit self, id: Text, pose: Pose) {
  if not @railway.modules.has(id) { fail Refusal.no_such_module }
  @anchor_at([(id, pose)] + @standing())
}

// Turns a module's section counterclockwise, about that module's origin.
pub fn Plan.turn(edit self, id: Text, angle: Degrees) {
  pose = @poses().get(id) else fail Refusal.not_in_hall
  @place(id, pose.turned(angle))
}

// Takes a module's section out of the hall, still joined.
pub fn Plan.lift(edit self, id: Text) {
  if not @poses().has(id) { fail Refusal.not_in_hall }
  section = @sections_of([id])
  @anchors.retain((anchor, _) => not section.has(anchor))
}

// The joint at the end `from` is to be made at the end `to` instead.
pub data Handover is Json { from: End, to: End }

// Whether `made` is one of the joints in `before`, with the end `to` in place of `from`.
spec fn Handover.makes(self, made: Joint, before: [Joint]) -> Bool {
  made.from == @to and any cut in before {
    cut.is_between(@from, made.to) and cut.insulated == made.insulated
  }
}

// Each neighbor is joined to its new end, with the insulation that it had. Every other joint is as
// it was, and there's no other new one.
pub spec fn is_handed_over(after: [Joint], before: [Joint], handovers: [Handover]) -> Bool {
  every joint: Joint {
    is_kept = before.has(joint) and every handover in handovers { not joint.has(handover.from) }
    after.has(joint) == (is_kept or any handover in handovers { handover.makes(joint, before) })
  }
}

// Cuts a section out at these joints, and gives them to another. Each keeps its insulation. The old
// section becomes spare, unless it takes the joints itself, which turns it end for end. The
// neighbor at the first joint stays still.
//
// A failure leaves this half done, so call it on a copy.
pub fn Plan.replace(edit self, handovers: [Handover]) {
  require not handovers.is_empty()
  claim if succeeds {
    is_handed_over(@railway.joints, old @railway.joints, handovers)
  }

  var standing = @poses()
  var joints = List<Joint>()
  for index, Handover { from, to } in handovers {
    invariant joints.size == index
    invariant every i in 0..index { handovers[i].makes(joints[i], old @railway.joints) }
    invariant every joint: Joint {
      @railway.joints.has(joint)
        == ((old @railway.joints).has(joint)
          and every i in 0..index { not joint.has(handovers[i].from) })
    }

    cut = @railway.joint_at(from) else fail Refusal.not_joined
    @railway.disconnect(cut.from, cut.to)
    joints.push(Joint { from: to, to: cut.partner_of(from), insulated: cut.insulated })
  }

  outgoing = @sections_of(handovers.map(handover => handover.from.module))
  if joints.any(joint => outgoing.has(joint.to.module)) { fail Refusal.still_attached }

  // If the cut has opened a loop that didn't meet, its gap closes toward the neighbor. The anchor
  // moves with the rest but is still the anchor, since that decides what a correction moves.
  neighbor = joints[0].to.module
  if standing.get(neighbor) is some(still) {
    for id, pose in @poses_from(Map.of_pairs([(neighbor, still)])) {
      if pose.differs_from(standing[id]) { standing[id] = pose }
    }
  }

  @anchor_at(standing.map((id, pose) => (id, pose)).filter(((id, _)) => not outgoing.has(id)))
  @connect_all(joints, still: neighbor)
}
