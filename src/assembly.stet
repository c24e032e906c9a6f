// The list that the club builds from on the day.
import json { Json }
import ./layout { Layout }
import ./problems { Problem, lists_long_train, lists_reversing_loop }
import ./railway { End, Joint }
import ./reversers { Power }
import ./runs
import ./trains { TrainLimits }
import ./views { PoseView }
import ./wiring { Feed }

pub data Assembly is Json {
  name: Text,
  revision: Int,
  ready: Bool,
  longest_train_mm: Int,
  max_train_mm: Int,  // the longest that wouldn't be too long
  problems: List<Problem>,
  steps: List<Step>,
  reversing_districts: List<Int>,  // Each has to be fed through a polarity reverser.
  facing_reversers: List<Joint>,   // One reverser at each of these has to switch first.
  open_ends: List<End>,            // Trains could run off these.
  spare_modules: List<Text>,
}

// Stand this module here, join it to those that are already up, and wire each of its ends.
pub data Step {
  module: Text,
  name: Text,
  owner: Text,
  at: PoseView,
  joints: List<Joint>,
  feeds: Map<Text, Feed>,
}

// `owners` has the name of each module's owner.
pub fn Assembly.of(layout: Layout, owners: Map<Text, Text>) -> Assembly {
  claim result.ready == (layout.is_marked and result.problems.is_empty())

  // The train is too long just when it's over the limit, unless a reversing loop overrides both.
  claim if lists_reversing_loop(result.problems) {
    not lists_long_train(result.problems) and result.max_train_mm == 0
  } else {
    lists_long_train(result.problems) == (result.longest_train_mm > result.max_train_mm)
  }

  // A train that fits never reaches two borders of a district that has a reverser.
  claim if not lists_reversing_loop(result.problems) and not lists_long_train(result.problems) {
    feeds = layout.survey().wiring.feeds
    every district in result.reversing_districts {
      not runs.is_cramped(layout.plan.railway, feeds, district, layout.longest_train_mm)
    }
  }

  railway = layout.plan.railway
  survey = layout.survey()
  limits = TrainLimits.of(railway, survey.wiring, survey.poses)
  in_hall = railway.joints.filter(joint => survey.poses.has(joint.from.module))
  power = Power.of(railway, in_hall, survey.wiring.feeds, limits, layout.longest_train_mm)
  var steps = Map<Text, Step>(), open_ends = List<End>()
  for id, pose in survey.poses {
    module = railway.modules[id]
    var joints = List<Joint>(), feeds = Map<Text, Feed>()
    for label, _ in module.ends {
      end = End { module: id, end: label }
      feeds[label] = power.feeds[end]
      if railway.joint_at(end) is some(joint) {
        partner = joint.partner_of(end)
        if partner.module == id and joint.to == end { continue }  // It's listed at its other end.
        if partner.module == id or steps.has(partner.module) {
          joints.push(Joint { from: end, to: partner, insulated: joint.insulated })
        }
      } else {
        open_ends.push(end)
      }
    }

    steps[id] = Step {
      module: id,
      name: module.name,
      owner: owners[id],
      at: PoseView.of(pose),
      joints,
      feeds,
    }
  }

  Assembly {
    name: layout.name,
    revision: layout.revision,
    ready: layout.is_ready(survey),
    longest_train_mm: layout.longest_train_mm,
    max_train_mm: limits?.max_train_mm() else 0,
    problems: survey.problems,
    steps: steps.values(),
    reversing_districts: power.reversing_districts,
    facing_reversers: power.facing_reversers(railway, in_hall),
    open_ends,
    spare_modules: railway.modules.keys().filter(id => not steps.has(id)),
  }
}
