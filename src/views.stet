// A layout as clients see it.
import json { Json }
import ./halls { Hall }
import ./layout { Layout }
import ./modules { Degrees, Module }
import ./pose { Pose, whole_millimeters }
import ./problems { Closure, Problem }
import ./railway { Joint }

pub data PoseView { x: Int, y: Int, heading: Degrees }

pub fn PoseView.of(pose: Pose) -> PoseView {
  PoseView {
    x: whole_millimeters(pose.at.x),
    y: whole_millimeters(pose.at.y),
    heading: pose.heading,
  }
}

// A spare module has no `at`.
pub data ModuleView { id: Text, at: PoseView?, module: Module }

pub data LayoutView is Json {
  id: Text,
  name: Text,
  revision: Int,
  ready: Bool,
  longest_train_mm: Int,
  problems: List<Problem>,
  loops: List<Closure>,
  joints: List<Joint>,
  modules: List<ModuleView>,
  hall: Hall,
}

pub fn LayoutView.of(id: Str, layout: Layout) -> LayoutView {
  claim result.ready == (layout.is_marked and result.problems.is_empty())

  survey = layout.survey()
  LayoutView {
    id,
    name: layout.name,
    revision: layout.revision,
    ready: layout.is_ready(survey),
    longest_train_mm: layout.longest_train_mm,
    problems: survey.problems,
    loops: survey.loops,
    joints: layout.plan.railway.joints,
    modules: layout.plan.railway.modules.map((module_id, module) => {
      ModuleView { id: module_id, at: survey.poses.get(module_id).map(PoseView.of), module }
    }),
    hall: layout.hall,
  }
}
