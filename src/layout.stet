// A plan for one hall, which several people edit, and which can be marked ready.
import server/store
import ./edits { Edit }
import ./halls { Hall }
import ./merging { Unseen }
import ./modules { Module, Title, TrainLength }
import ./plan { Plan }
import ./railway { Joint }
import ./refusal { Refusal }
import ./sightings { Sightings }
import ./survey { Survey }
import ./wiring { has_no_uninsulated_reversing_loop }

pub type Layout {
  pub readonly name: Title,
  pub readonly hall: Hall,
  pub readonly plan: Plan,
  pub readonly revision: Int = 1,
  pub readonly is_marked: Bool = false,  // as ready, perhaps by an earlier build
  last_moved: Map<Text, Int> = Map(),    // the revision at which a planner last moved each module
  sightings: Sightings = Sightings(),
  pub readonly longest_train_mm: TrainLength = 0,
}
  // No change leaves a layout ready with an uninsulated reversing loop.
  claim every pub method {
    if succeeds and @is_marked { has_no_uninsulated_reversing_loop(@plan.railway) }
  }

  // Every change makes a new revision, which isn't ready.
  claim every pub method except [mark_ready] {
    if succeeds { @revision == old @revision + 1 and not @is_marked }
  }

  // The train stays as a planner set it.
  claim every pub method except [describe] { @longest_train_mm == old @longest_train_mm }

  // A change that's refused leaves no trace.
  claim every pub method {
    if fails { identical(self, old self) }
  }

pub Layout is store.Row { is_marked as "is_ready" }

pub fn Layout.new(name: Title, hall: Hall, longest_train_mm: TrainLength = 0) -> Layout {
  claim not result.is_marked

  Layout { name, hall, plan: Plan(), longest_train_mm }
}

pub fn Layout.survey(self) -> Survey { Survey.of(@plan, @hall, @longest_train_mm) }

// The build that marked this layout may have missed a problem that its survey now finds.
pub fn Layout.is_ready(self, survey: Survey) -> Bool { @is_marked and survey.problems.is_empty() }

// Starts a new revision. It notes which modules stood apart in the one that it ends, so call it
// before anything that joins, parts, places or lifts sections.
fn Layout.revise(edit self) {
  @sightings.add_revision(@revision, @plan)
  @revision += 1
  @is_marked = false
}

pub fn Layout.describe(edit self, name: Title, hall: Hall, longest_train_mm: TrainLength) {
  claim identical(@plan, old @plan)

  @name = name
  @hall = hall
  @longest_train_mm = longest_train_mm
  @revise()
}

// Adds a module, or gives it new measurements.
pub fn Layout.put(edit self, id: Str, module: Module) {
  claim @plan.railway.joints == old @plan.railway.joints
  claim succeeds == (old @plan.railway).can_take(id, module)
  claim if succeeds {
    railway.has_taken_only(@plan.railway, old @plan.railway, id, module)
  }

  // This comes first because it may be refused. A new module is spare and a correction changes no
  // joint, so the hall has the same sections afterward.
  @plan.put(id, module)
  @revise()
}

pub fn Layout.withdraw(edit self, ids: [Text]) {
  claim railway.has_lost_only(@plan.railway, old @plan.railway, ids)

  @revise()
  @plan.withdraw(ids)
  @last_moved.retain((id, _) => not ids.has(id))
  @sightings.withdraw(ids)
}

pub data EditRefused { index: Size, reason: Refusal }

// Applies all of these edits or none, on top of whatever has happened since the planner saw the
// revision `seen`.
pub fn Layout.merge(edit self, edits: [Edit], seen: Int) {
  // A joint that no edit names isn't undone, and keeps its insulation. Only connect_missing can
  // make one.
  claim every joint: Joint {
    @plan.railway.joints.has(joint) == (old @plan.railway.joints).has(joint)
      or any change in edits { change.names(joint) }
      or (@plan.railway.joints.has(joint) and any change in edits { change.may_find(joint) })
  }

  claim identical(@plan.railway.modules, old @plan.railway.modules)

  // The edit of a joint is never refused for being old.
  claim if fails EditRefused { index, reason: :moved_since } {
    edits.get(index) is some(:place(_) | :turn(_) | :lift(_) | :replace(_))
  }

  if not 1 <= seen <= @revision { fail Refusal.no_such_revision }

  var unseen = Unseen.since(seen, @revision, @plan, @last_moved, @sightings)
  var plan = copy @plan
  for index, change in edits {
    invariant every joint: Joint {
      plan.railway.joints.has(joint) == @plan.railway.joints.has(joint)
        or any i in 0..index { edits[i].names(joint) }
        or (plan.railway.joints.has(joint) and any i in 0..index { edits[i].may_find(joint) })
    }

    unseen.apply_or_refuse(change, edit plan) catch reason { fail EditRefused { index, reason } }
  }

  joins = plan.joins_since(@plan)
  moved = merging.moved_by(edits, @plan, plan, joins)
  for join in joins { @sightings.add_join(join, @revision) }
  @revise()
  @plan = plan
  for id in moved { @last_moved[id] = @revision }
}

pub fn Layout.mark_ready(edit self, seen: Int) {
  claim succeeds
    == (seen == @revision and Survey.of(@plan, @hall, @longest_train_mm).problems.is_empty())
  claim if succeeds { identical(self, Layout { ..old self, is_marked: true }) }

  if seen != @revision { fail Refusal.changed_since }
  if not @survey().problems.is_empty() { fail Refusal.has_problems }
  @is_marked = true
}
