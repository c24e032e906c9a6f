// Shapes and modules that the tests share.
import ./assembly { Assembly }
import ./halls { Hall }
import ./layout { Layout }
import ./modules { Angle, Module, Position, Track, TrainLength }
import ./plan { Plan }
import ./pose { Pose, whole_millimeters }
import ./polygon { Millimeters, Point }
import ./problems { MissingJoint }
import ./railway { End, Joint, Railway }
import ./sample_edits { connect_each, place }
import ./survey { Survey }

pub fn points(pairs: [(Int, Int)]) -> List<Point> { pairs.map(((x, y)) => Point { x, y }) }

pub fn rectangle(left: Int, bottom: Int, right: Int, top: Int) -> List<Point> {
  points([(left, bottom), (right, bottom), (right, top), (left, top)])
}

pub fn at(x: Millimeters, y: Millimeters, heading: Angle) -> Position { Position { x, y, heading } }

pub fn straight(length: Int = 1000) -> Module {
  Module {
    name: "Straight",
    outline: rectangle(0, -200, length, 200),
    ends: Map.of_pairs([("a", at(0, 0, 180)), ("b", at(length, 0, 0))]),
    tracks: [Track { from: "a", to: "b" }],
  }
}

// A straight with a second track, from c to d.
pub fn double(length: Int = 1000, spacing: Int = 100) -> Module {
  var ends = straight(length).ends
  ends["c"] = at(0, spacing, 180)
  ends["d"] = at(length, spacing, 0)
  Module {
    name: "Double",
    outline: rectangle(0, -200, length, 300),
    ends,
    tracks: [Track { from: "a", to: "b" }, Track { from: "c", to: "d" }],
  }
}

// A quarter circle with a radius of a meter, which turns left from a to b.
pub fn curve() -> Module {
  Module {
    ..straight(),
    name: "Curve",
    outline: points([
      (0, -200),
      (500, -200),
      (1200, 500),
      (1200, 1000),
      (800, 1000),
      (560, 440),
      (0, 200),
    ]),
    ends: Map.of_pairs([("a", at(0, 0, 180)), ("b", at(1000, 1000, 90))]),
  }
}

// The same curve from a to c, and a straight from a to b.
pub fn turnout() -> Module {
  Module {
    name: "Turnout",
    outline: points([(0, -200), (2000, -200), (2000, 200), (1200, 1000), (800, 1000), (0, 200)]),
    ends: Map.of_pairs([("a", at(0, 0, 180)), ("b", at(2000, 0, 0)), ("c", at(1000, 1000, 90))]),
    tracks: [Track { from: "a", to: "b" }, Track { from: "a", to: "c" }],
  }
}

// Reads "a-b a~c", where ~ is a track with a reverser of its own, and `stop` is a buffer stop.
pub fn with_tracks(text: Str) -> Module {
  tracks = text.words().map(word => {
    (from, to) = word.cut(if word.has('~') { '~' } else { '-' })
    Track { from, to: to else panic("a track has two ends"), has_reverser: word.has('~') }
  })

  labels = tracks.flat_map(track => [track.from, track.to]).filter(label => label != "stop")
  Module {
    ..straight(),
    ends: Map.of(labels, label => (label, at(1000, 0, 0))),
    buffers: ["stop"],
    tracks,
  }
}

// Reads a name such as "1.b", which is end b of module 1.
pub fn end(name: Str) -> End {
  (module, label) = name.cut('.')
  End { module, end: label else panic("an end's name has a dot") }
}

// Reads "1.b-2.a", or "1.b|2.a" for an insulated joint.
pub fn joint(text: Str) -> Joint {
  insulated = text.has('|')
  (from, to) = text.cut(if insulated { '|' } else { '-' })
  Joint { from: end(from), to: end(to else panic("a joint has two ends")), insulated }
}

// The modules' ids are "0", "1" and so on.
pub fn railway_of(modules: [Module], joints: Str) -> Railway {
  var railway = Railway()
  for index, module in modules { railway.put("{index}", module) }
  for text in joints.words() { railway.connect(joint(text)) }
  railway
}

// The same, with module 0 in the hall at (5000, 5000), facing along the x axis.
pub fn plan_of(modules: [Module], joints: Str) -> Plan {
  var plan = Plan()
  for index, module in modules { plan.put("{index}", module) }
  plan.place("0", Pose.of(at(5000, 5000, 0)))
  for text in joints.words() { plan.connect(joint(text)) }
  plan
}

pub fn circle() -> Plan {
  plan_of(List.filled(4, curve()), "0.b-1.a 1.b-2.a 2.b-3.a 3.b-0.a")
}

// Where a module stands, or none if it's spare.
pub fn spot(plan: Plan, id: Str) -> Position? {
  pose = try plan.poses().get(id)
  at(whole_millimeters(pose.at.x), whole_millimeters(pose.at.y), pose.heading)
}

// A balloon loop that goes out of a turnout's straight leg, round three curves, and back in at its
// curved leg. It meets exactly, and reverses.
pub fn turnout_balloon() -> List<Module> {
  [turnout(), curve(), straight(), curve(), curve(), straight()]
}

pub const turnout_balloon_joints = "0.b-1.a 1.b-2.a 2.b-3.a 3.b-4.a 4.b-5.a 5.b-0.c"

// A curve on an L-shaped board.
pub fn elbow() -> Module {
  Module {
    ..curve(),
    outline: points([(0, -200), (1200, -200), (1200, 1000), (800, 1000), (800, 200), (0, 200)]),
  }
}

// A turnout on the same board.
pub fn fork() -> Module {
  Module {
    ..turnout(),
    outline: elbow().outline,
    ends: Map.of_pairs([("a", at(0, 0, 180)), ("b", at(1200, 0, 0)), ("c", at(1000, 1000, 90))]),
  }
}

// A balloon loop of a fork and elbows. Its last two ends, 6.b and 0.c, meet if `last` is a meter
// long.
pub fn fork_balloon(last: Module = straight()) -> List<Module> {
  [fork(), straight(800), elbow(), straight(), elbow(), elbow(), last]
}

// These leave those two ends open.
pub const fork_balloon_open_joints = "1.a-0.b 2.a-1.b 3.a-2.b 4.a-3.b 5.a-4.b 6.a-5.b"

// All seven of that balloon's joints, of which these are insulated.
pub fn fork_balloon_joints(gaps: Str) -> Text {
  var joints = "{fork_balloon_open_joints} 6.b-0.c"
  for gap in gaps.words() { joints = joints.replace(gap.replace("|", "-"), gap) }
  joints
}

pub fn hall() -> Hall { Hall { walls: rectangle(0, 0, 20_000, 20_000) } }

pub fn wide_hall() -> Hall { Hall { walls: rectangle(0, 0, 60_000, 20_000) } }

pub fn missing_joints_in(plan: Plan) -> List<MissingJoint> {
  Survey.of(plan, hall()).problems
    .filter_map(problem => if problem is :missing_joint(pair) { pair } else { none })
}

// A layout that has the plan of `plan_of`.
pub fn layout_of(modules: [Module], joints: Str) -> Layout {
  var layout = Layout("Spring show", hall())
  for index, module in modules { layout.put("{index}", module) }
  layout.merge([place("0", 5000)] + connect_each(joints), layout.revision)
  layout
}

pub fn with_train(take layout: Layout, length_mm: TrainLength) -> Layout {
  layout.describe(layout.name, layout.hall, length_mm)
  layout
}

pub fn assembly_of(layout: Layout) -> Assembly {
  Assembly.of(layout, Map<Text, Text>.of(layout.plan.railway.modules.keys(), id => (id, "Ann")))
}

pub fn has_reversing_loop(layout: Layout) -> Bool {
  layout.survey().problems.any(problem => problem is :reversing_loop(_))
}

pub fn district_at(assembly: Assembly, fed: End) -> Int {
  step =
    assembly.steps.first_where(each => each.module == fed.module) else panic("it's in the hall")
  step.feeds[fed.end].district
}
