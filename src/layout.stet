// A plan for one hall, which several people edit, and which can be marked ready.
import server/store
import ./edits { Edit }
import ./modules { Module, Title, TrainLength }
import ./plan { Join, Plan }
import ./pose { Pose }
import ./railway { Joint }
import ./refusal { Refusal }
import ./sightings { Sightings }
import ./survey { Hall, Survey }
import ./wiring { has_no_uninsulated_reversing_loop }

pub type Layout {
  pub readonly name: Title,
  pub readonly hall: Hall,
  pub readonly plan: Plan,
  pub readonly revision: Int = 1,
  pub readonly is_marked: Bool = false,  // as ready, perhaps by an earlier build
  last_moved: Map<Text, Int> = Map(),    // the revision at which a planner last moved each module
  sightings: Sightings = Sightings(),
  pub readonly longest_train_mm: TrainLength = 0,
}
  // No change leaves a layout ready with an uninsulated reversing loop.
  claim every pub method {
    if succeeds and @is_marked { has_no_uninsulated_reversing_loop(@plan.railway) }
  }

  // Every change makes a new revision, which isn't ready.
  claim every pub method except [mark_ready] {
    if succeeds { @revision == old @revision + 1 and not @is_marked }
  }

  // The train stays as a planner set it.
  claim every pub method except [describe] { @longest_train_mm == old @longest_train_mm }

  // A change that's refused leaves no trace.
  claim every pub method {
    if fails { identical(self, old self) }
  }

pub Layout is store.Row { is_marked as "is_ready" }

pub fn Layout.new(name: Title, hall: Hall, longest_train_mm: TrainLength = 0) -> Layout {
  claim not result.is_marked

  Layout { name, hall, plan: Plan(), longest_train_mm }
}

pub fn Layout.survey(self) -> Survey { Survey.of(@plan, @hall, @longest_train_mm) }

// The build that marked this layout may have missed a problem that its survey now finds.
pub fn Layout.is_ready(self, survey: Survey) -> Bool { @is_marked and survey.problems.is_empty() }

// This notes the sections of the revision that it ends, so call it before changing them.
fn Layout.revise(edit self) {
  @sightings.add_revision(@revision, @plan)
  @revision += 1
  @is_marked = false
}

pub fn Layout.describe(edit self, name: Title, hall: Hall, longest_train_mm: TrainLength) {
  claim identical(@plan, old @plan)

  @name = name
  @hall = hall
  @longest_train_mm = longest_train_mm
  @revise()
}

// Adds a module, or gives it new measurements.
pub fn Layout.put(edit self, id: Str, module: Module) {
  claim @plan.railway.joints == old @plan.railway.joints
  claim succeeds == (old @plan.railway).can_take(id, module)
  claim if succeeds {
    railway.has_taken_only(@plan.railway, old @plan.railway, id, module)
  }

  @plan.put(id, module)
  @revise()
}

pub fn Layout.withdraw(edit self, ids: [Text]) {
  claim railway.has_lost_only(@plan.railway, old @plan.railway, ids)

  @revise()
  @plan.withdraw(ids)
  @last_moved.retain((id, _) => not ids.has(id))
  @sightings.withdraw(ids)
}

pub data EditRefused { index: Size, reason: Refusal }

// Applies all of these edits or none, on top of whatever has happened since the planner saw the
// revision `seen`.
pub fn Layout.merge(edit self, edits: [Edit], seen: Int) {
  // A joint that no edit names isn't undone, and keeps its insulation. Only connect_missing can
  // make one.
  claim every joint: Joint {
    @plan.railway.joints.has(joint) == (old @plan.railway.joints).has(joint)
      or any change in edits { change.names(joint) }
      or (@plan.railway.joints.has(joint) and any change in edits { change.may_find(joint) })
  }

  claim identical(@plan.railway.modules, old @plan.railway.modules)

  // The edit of a joint is never refused for being old.
  claim if fails EditRefused { index, reason: :moved_since } {
    edits.get(index) is some(:place(_) | :turn(_) | :lift(_) | :replace(_))
  }

  if not 1 <= seen <= @revision { fail Refusal.no_such_revision }

  anchor_of = @plan.anchors_by_module()
  var grown = @sightings.outgrown(@plan, seen)
  var plan = copy @plan
  var outgrown = List<Text>()  // named so far, and joined to more than the planner saw
  for index, change in edits {
    invariant every joint: Joint {
      plan.railway.joints.has(joint) == @plan.railway.joints.has(joint)
        or any i in 0..index { edits[i].names(joint) }
        or (plan.railway.joints.has(joint) and any i in 0..index { edits[i].may_find(joint) })
    }

    (targets, named) = (change.targets(), change.modules())
    outgrown += named.filter(id => grown.has(id))
    takes_more = not targets.is_empty() and plan.share_a_section(named, outgrown)
    if takes_more or targets.any(id => @is_moved_since(id, seen)) {
      fail EditRefused { index, reason: :moved_since }
    }

    // An old connect_missing may join sections that were nowhere near each other when they were
    // seen.
    unjoined: Plan? = if change is :connect_missing(_) and seen < @revision {
      copy plan
    } else {
      none
    }

    unseen = if targets.is_empty() { [] } else { @moved_elsewhere(targets, seen, anchor_of) }
    apply_leaving(unseen, change, edit plan) catch reason { fail EditRefused { index, reason } }
    if unjoined is some(before) and plan.anchors.size < before.anchors.size {
      for join in plan.joins_since(before) { grown.extend(@sightings.outgrown_in(join, seen)) }
    }
  }

  // A replaced module may stay where it was, or be spare throughout, but an old edit would still
  // find other neighbors at its ends.
  replaced = edits.filter(change => change is :replace(_)).flat_map(change => change.targets())
  joins = plan.joins_since(@plan)
  moved = moved_between(@plan, plan, joins) + replaced
  for join in joins { @sightings.add_join(join, @revision) }
  @revise()
  @plan = plan
  for id in moved { @last_moved[id] = @revision }
}

fn Layout.is_moved_since(self, id: Str, seen: Int) -> Bool {
  @last_moved.get(id) is some(moved) and moved > seen
}

// The modules that a planner has moved since the revision `seen`, and that stand in the hall in a
// section with none of the `targets`.
fn Layout.moved_elsewhere(
  self,
  targets: [Text],
  seen: Int,
  anchor_of: Map<Text, Text>,
) -> List<Text> {
  own = targets.filter_map(id => copy anchor_of.get(id))
  anchor_of.keys().filter(id => @is_moved_since(id, seen) and not own.has(anchor_of[id]))
}

// Makes an edit, but fails if it takes along any of the `unseen` modules. A replacement takes only
// those that it moves, and any other edit takes its whole section.
fn apply_leaving(unseen: [Text], change: Edit, edit plan: Plan) {
  if not plan.share_a_section(change.modules(), unseen) { return change.apply_to(edit plan) }
  if change is not :replace(_) { fail Refusal.moved_since }

  before = plan.poses()
  change.apply_to(edit plan)
  after = plan.poses()
  if unseen.any(id => has_moved(before.get(id), after.get(id))) { fail Refusal.moved_since }
}

// When sections in the hall are joined, even the one that stays still counts as moved, because
// moving it would now take the others along.
fn moved_between(before: Plan, after: Plan, joins: [Join]) -> List<Text> {
  (old_poses, new_poses) = (before.poses(), after.poses())
  joined_in_hall = joins.filter(join => join.parts.count(part => old_poses.has(part[0])) > 1)
  after.railway.modules.keys().filter(id => has_moved(old_poses.get(id), new_poses.get(id)))
    + joined_in_hall.flat_map(join => join.parts.flat_map(part => part))
}

fn has_moved(from: Pose?, to: Pose?) -> Bool {
  match (from, to) {
    (some(a), some(b)) => a.differs_from(b)
    (none, none) => false
    else => true
  }
}

pub fn Layout.mark_ready(edit self, seen: Int) {
  claim succeeds
    == (seen == @revision and Survey.of(@plan, @hall, @longest_train_mm).problems.is_empty())
  claim if succeeds { identical(self, Layout { ..old self, is_marked: true }) }

  if seen != @revision { fail Refusal.changed_since }
  if not @survey().problems.is_empty() { fail Refusal.has_problems }
  @is_marked = true
}
