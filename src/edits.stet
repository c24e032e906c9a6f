// What a planner can ask for. An edit says what to do, and not what the whole plan should become,
// so it can be applied on top of other people's.
import json { Json }
import ./modules { Angle, Position }
import ./open_ends
import ./plan { Handover, Plan, is_handed_over }
import ./pose { Pose }
import ./railway { End, Joint }

pub type Edit =
  | place(Place)
  | turn(Turn)
  | lift(Lift)
  | connect(Joint)
  | connect_missing(ConnectMissing)
  | disconnect(Disconnect)
  | insulate(Insulate)
  | replace(Replace)

pub Edit is Json { tag = :member("type") }

pub data Place { module: Text, at: Position }
pub data Turn { module: Text, degrees: Angle }
pub data Lift { module: Text }
pub data ConnectMissing { insulated: Bool = false }
pub data Disconnect { from: End, to: End }
pub data Insulate { from: End, to: End, insulated: Bool = true }
pub data Replace { ends: Handovers }

pub type Handovers = List<Handover> where 1 <= it.size <= 32, "needs 1 to 32 ends"

// Whether this edit asks for this joint to be made, undone or changed.
pub spec fn Edit.names(self, joint: Joint) -> Bool {
  match self {
    :place(_) | :turn(_) | :lift(_) | :connect_missing(_) => false
    :connect(made) => joint == made
    :disconnect(Disconnect { from, to }) | :insulate(Insulate { from, to, .. }) =>
      joint.is_between(from, to)
    :replace(Replace { ends }) => any handover in ends {
      joint.has(handover.from) or joint.has(handover.to)
    }
  }
}

// Whether this edit could make this joint without naming it.
pub spec fn Edit.may_find(self, joint: Joint) -> Bool {
  self is :connect_missing(ConnectMissing { insulated }) and joint.insulated == insulated
}

// What each edit does to the joints.
spec fn Edit.leaves(self, after: [Joint], before: [Joint]) -> Bool {
  match self {
    :place(_) | :turn(_) | :lift(_) => after == before
    :connect(joint) => after == before + [joint]
    :connect_missing(_) => after.size >= before.size and after[..before.size] == before
    :disconnect(Disconnect { from, to }) => every joint: Joint {
      after.has(joint) == (before.has(joint) and not joint.is_between(from, to))
    }
    :insulate(Insulate { from, to, insulated }) => after == before.map(joint => {
      if joint.is_between(from, to) { Joint { ..joint, insulated } } else { joint }
    })
    :replace(Replace { ends }) => is_handed_over(after, before, ends)
  }
}

pub fn Edit.apply_to(self, edit plan: Plan) {
  claim if succeeds { @leaves(plan.railway.joints, old plan.railway.joints) }
  claim never fails :moved_since

  // connect_missing only joins ends that were open, in the hall and nearly meeting just before it.
  claim if succeeds and self is :connect_missing(_) {
    every joint in plan.railway.joints {
      (old plan.railway.joints).has(joint)
        or (@may_find(joint) and open_ends.is_missing(joint, old plan.railway, (old plan).poses()))
    }
  }

  match self {
    :place(Place { module, at }) => plan.place(module, Pose.of(at))
    :turn(Turn { module, degrees }) => plan.turn(module, degrees)
    :lift(Lift { module }) => plan.lift(module)
    :connect(joint) => plan.connect(joint)
    :connect_missing(ConnectMissing { insulated }) =>
      plan.connect_in_hall(open_ends.joints_to_make(plan, insulated))
    :disconnect(Disconnect { from, to }) => plan.disconnect(from, to)
    :insulate(Insulate { from, to, insulated }) => plan.insulate(from, to, insulated)
    :replace(Replace { ends }) => plan.replace(ends)
  }
}

// The modules that the planner means to move from where they last saw them. The edits of a joint
// have none, since each goes by its ends as they are now.
pub fn Edit.modules_to_move(self) -> List<Text> {
  match self {
    :place(Place { module, .. }) | :turn(Turn { module, .. }) | :lift(Lift { module }) => [module]
    :replace(Replace { ends }) => ends.map(handover => handover.from.module)
    :connect(_) | :connect_missing(_) | :disconnect(_) | :insulate(_) => []
  }
}

// Those, and any other modules that it names whose sections it joins to something.
pub fn Edit.modules_to_move_or_join(self) -> List<Text> {
  match self {
    :place(_) | :turn(_) | :lift(_) => @modules_to_move()
    :replace(Replace { ends }) => @modules_to_move() + ends.map(handover => handover.to.module)
    :connect(Joint { from, to, .. }) => [from.module, to.module]
    :connect_missing(_) | :disconnect(_) | :insulate(_) => []
  }
}
