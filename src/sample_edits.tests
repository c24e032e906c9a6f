// Short ways to write edits, for the tests to share. `samples.joint` says how to write a joint.
import ./edits { ConnectMissing, Disconnect, Edit, Insulate, Lift, Place, Replace, Turn }
import ./modules { Angle }
import ./plan { Handover }
import ./polygon { Millimeters }
import ./samples { at, joint }

pub fn place(module: Str, x: Millimeters, y: Millimeters = 5000, heading: Angle = 0) -> Edit {
  :place(Place { module, at: at(x, y, heading) })
}

pub fn turn(module: Str) -> Edit { :turn(Turn { module, degrees: 90 }) }
pub fn lift(module: Str) -> Edit { :lift(Lift { module }) }
pub fn connect(text: Str) -> Edit { :connect(joint(text)) }
pub fn connect_each(joints: Str) -> List<Edit> { joints.words().map(text => connect(text)) }

pub fn connect_missing(insulated: Bool = false) -> Edit {
  :connect_missing(ConnectMissing { insulated })
}

pub fn insulate(text: Str) -> Edit {
  :insulate(Insulate { from: joint(text).from, to: joint(text).to })
}

pub fn disconnect(text: Str) -> Edit {
  :disconnect(Disconnect { from: joint(text).from, to: joint(text).to })
}

// Reads words such as "2.a-3.a", which hands the joint at 2.a over to 3.a.
pub fn handovers(text: Str) -> List<Handover> {
  text.words().map(word => Handover { from: joint(word).from, to: joint(word).to })
}

pub fn hand_over(text: Str) -> Edit { :replace(Replace { ends: handovers(text) }) }
