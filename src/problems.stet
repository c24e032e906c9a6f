// What can be wrong with a layout, as clients see it.
import json { Json }
import ./modules { Degrees }
import ./railway { End }

// Any one of these keeps a layout from being ready.
pub type Problem =
  | empty_hall
  | separate_sections(Involved)  // one module from each
  | outside_walls(Involved)
  | on_obstacle(Obstructed)
  | overlap(Involved)
  | too_crowded  // There may be more of the three above, which weren't looked for.
  | loop_does_not_meet(Closure)
  | missing_joint(MissingJoint)
  | reversing_loop(ReversingLoop)
  | train_too_long(Involved)

pub Problem is Json { tag = :member("type") }

pub data Involved { modules: List<Text> }
pub data Obstructed { obstacle: Text, modules: List<Text> }
pub data MissingJoint { from: End, to: End, gap_mm: Int, angle: Degrees }
pub data ReversingLoop { modules: List<Text>, has_one_gap: Bool }

// How nearly a loop meets, at the joint that closes it.
pub data Closure is Json { from: End, to: End, gap_mm: Int, angle: Degrees, meets: Bool }

// A heap of modules has a great many problems of some kinds, so only the first of each are listed.
pub const max_listed = 100

pub spec fn lists_reversing_loop(problems: [Problem]) -> Bool {
  any problem in problems { problem is :reversing_loop(_) }
}

pub spec fn lists_long_train(problems: [Problem]) -> Bool {
  any problem in problems { problem is :train_too_long(_) }
}

pub spec fn lists_no_reversing_loop_or_long_train(problems: [Problem]) -> Bool {
  every problem in problems {
    problem is not :reversing_loop(_) and problem is not :train_too_long(_)
  }
}
