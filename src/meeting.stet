// How closely two ends meet.
import ./modules { Degrees }
import ./pose { Pose, whole_millimeters }

// The most that can be pulled shut where a loop closes.
const max_gap_mm = 5
const max_angle: Degrees = 0.5

// Open ends that are this near would be pushed together in the hall.
pub const near_gap_mm = 40
pub const near_angle: Degrees = 5

// The claims use this, so that they share no limit with `nearly_meet`.
pub spec fn are_near(a: Pose, b: Pose) -> Bool {
  gap_between(a, b) <= 40 and kink_between(a, b) <= 5
}

pub fn gap_between(a: Pose, b: Pose) -> Int { whole_millimeters(a.distance_to(b)) }
pub fn kink_between(a: Pose, b: Pose) -> Degrees { a.angle_to(b.turned(180)) }

pub fn ends_meet(a: Pose, b: Pose) -> Bool {
  gap_between(a, b) <= max_gap_mm and kink_between(a, b) <= max_angle
}

pub fn nearly_meet(a: Pose, b: Pose) -> Bool {
  gap_between(a, b) <= near_gap_mm and kink_between(a, b) <= near_angle
}
