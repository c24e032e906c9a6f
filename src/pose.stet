// Where something stands in the hall, and which way it faces. Headings add up exactly. Places are
// floats, in millimeters, and are rounded only to be shown.
import vectors { Vec2, vec2 }
import ./modules { Degrees, Position }

pub type Heading = Degrees where 0 <= it < 360

pub data Pose { at: Vec2<F64>, heading: Heading }

pub fn Pose.of(position: Position) -> Pose {
  Pose { at: vec2(F64(position.x), F64(position.y)), heading: heading_of(position.heading) }
}

fn heading_of(angle: Degrees) -> Heading { Degrees.units(angle.units.floor_mod(360_000)) }

fn direction(heading: Heading) -> Vec2<F64> {
  radians = (F64(heading.units) / 1000).to_radians()
  vec2(radians.cos(), radians.sin())
}

pub fn Pose.turned(self, angle: Degrees) -> Pose {
  Pose { ..self, heading: heading_of(@heading + angle) }
}

// Where a point of a module is, if the module has this pose.
pub fn Pose.point(self, local: Vec2<F64>) -> Vec2<F64> { @at + local.rotate(direction(@heading)) }

// Where an end of a module is, if the module has this pose.
pub fn Pose.end(self, end: Position) -> Pose {
  Pose { at: @point(Pose.of(end).at), heading: heading_of(@heading + end.heading) }
}

// Where a module has to stand for its `end` to meet the end that has this pose, face to face.
pub fn Pose.met_by(self, end: Position) -> Pose {
  heading = heading_of(@heading + 180 - end.heading)
  Pose { at: @at - Pose.of(end).at.rotate(direction(heading)), heading }
}

pub fn Pose.distance_to(self, other: Pose) -> F64 { (@at - other.at).length() }

// A new anchor changes the last bits of every pose, which doesn't count.
pub fn Pose.differs_from(self, other: Pose) -> Bool {
  @heading != other.heading or @distance_to(other) > 0.001
}

// From 0 to 180.
pub fn Pose.angle_to(self, other: Pose) -> Degrees {
  min(heading_of(@heading - other.heading), heading_of(other.heading - @heading))
}

pub fn whole_millimeters(length: F64) -> Int {
  length.round().to_int() else panic("a length is a sum of measurements, which are in range")
}
