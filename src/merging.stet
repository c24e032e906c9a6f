// Which edits get `moved_since`, because their planner last saw an earlier revision. NOTES.md gives
// the three reasons, and each has a function here.
import ./edits { Edit }
import ./plan { Join, Plan }
import ./pose { Pose }
import ./refusal { Refusal }
import ./sightings { Sightings }

// ## What a planner hasn't seen

// This lasts for one request, whose edits are made through it in order.
pub type Unseen {
  seen: Int,     // the revision that the planner last saw
  is_old: Bool,  // There's a later one.
  sightings: read Sightings,
  anchor_of: Map<Text, Text>,       // for each module in the hall when the request arrived
  moved: Set<Text>,                 // by a planner, since `seen`
  outgrown: Set<Text>,              // joined since `seen` to a module that then stood apart
  named_outgrown: List<Text> = [],  // those that were outgrown when an edit so far named them
}

// `plan` is that of the revision `latest`, and `last_moved` has when each module was last moved.
pub fn Unseen.since(
  seen: Int,
  latest: Int,
  plan: Plan,
  last_moved: Map<Text, Int>,
  sightings: Sightings,
) -> Unseen {
  Unseen {
    seen,
    is_old: seen < latest,
    sightings,
    anchor_of: plan.anchors_by_module(),
    moved: Set.of(last_moved.keys().filter(id => last_moved[id] > seen)),
    outgrown: sightings.outgrown(plan, seen),
  }
}

// Makes the request's next edit, unless it would move something that its planner hasn't seen as it
// is now. A failure may leave the plan changed, so call this on a copy.
pub fn Unseen.apply_or_refuse(edit self, change: Edit, edit plan: Plan) {
  @named_outgrown += change.modules_to_move_or_join().filter(id => @outgrown.has(id))
  if change.modules_to_move().is_empty() { return @apply_edit_of_joints(change, edit plan) }
  if @has_own_module_moved(change) or @takes_section_seen_apart(change, plan) {
    fail Refusal.moved_since
  }

  @apply_unless_it_takes_moved_module(change, edit plan)
}

// These are never refused for being old. But an old connect_missing may join sections that were
// nowhere near each other when they were seen, and the request mustn't go on to move both.
fn Unseen.apply_edit_of_joints(edit self, change: Edit, edit plan: Plan) {
  if not (@is_old and change is :connect_missing(_)) { return change.apply_to(edit plan) }

  before = copy plan
  change.apply_to(edit plan)
  if plan.anchors.size == before.anchors.size { return }  // It has joined no sections.
  for join in plan.joins_since(before) { @outgrown.extend(@sightings.outgrown_in(join, @seen)) }
}

// The first reason: the edit's own module has been moved since.
fn Unseen.has_own_module_moved(self, change: Edit) -> Bool {
  change.modules_to_move().any(id => @moved.has(id))
}

// The second reason: it would take along a section that its planner saw standing apart.
fn Unseen.takes_section_seen_apart(self, change: Edit, plan: Plan) -> Bool {
  plan.share_a_section(change.modules_to_move_or_join(), @named_outgrown)
}

// The third reason: it would take along a module of another section that has been moved since. A
// replacement takes only those that it moves, so it has to be made to find out. Any other edit
// takes its whole section.
fn Unseen.apply_unless_it_takes_moved_module(self, change: Edit, edit plan: Plan) {
  others = @moved_in_other_sections(change.modules_to_move())
  if not plan.share_a_section(change.modules_to_move_or_join(), others) {
    return change.apply_to(edit plan)
  }

  if change is not :replace(_) { fail Refusal.moved_since }

  before = plan.poses()
  change.apply_to(edit plan)
  after = plan.poses()
  if others.any(id => has_moved(before.get(id), after.get(id))) { fail Refusal.moved_since }
}

// The moved modules that stood in the hall when the request arrived, in a section with none of
// these.
fn Unseen.moved_in_other_sections(self, ids: [Text]) -> List<Text> {
  own_anchors = ids.filter_map(id => copy @anchor_of.get(id))
  @moved.filter(id => @anchor_of.get(id) is some(anchor) and not own_anchors.has(anchor)).keys()
}

// ## What counts as a move

// The modules that count as moved by these edits, which turned `before` into `after` and made these
// joins.
pub fn moved_by(edits: [Edit], before: Plan, after: Plan, joins: [Join]) -> List<Text> {
  (old_poses, new_poses) = (before.poses(), after.poses())
  displaced =
    after.railway.modules.keys().filter(id => has_moved(old_poses.get(id), new_poses.get(id)))

  // When sections in the hall are joined, even the one that stays still counts as moved, because
  // moving it would now take the others along.
  joined_in_hall = joins
    .filter(join => join.parts.count(part => old_poses.has(part[0])) > 1)
    .flat_map(join => join.parts.flat_map(part => part))

  // A replaced module may stay where it was, or be spare throughout, but an old edit would still
  // find other neighbors at its ends.
  replaced =
    edits.filter(change => change is :replace(_)).flat_map(change => change.modules_to_move())

  displaced + joined_in_hall + replaced
}

fn has_moved(from: Pose?, to: Pose?) -> Bool {
  match (from, to) {
    (some(a), some(b)) => a.differs_from(b)
    (none, none) => false
    else => true
  }
}
