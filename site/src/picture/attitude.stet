// The way that a cluster faces while it tumbles from one angle to another. It's a quaternion of
// length 1, so even halfway through a tumble it can only rotate the cluster, and never bend it.
import ../rules/angle { Angle }
import ../rules/pyramid { Base }
import ./space
import ./vector { Vector }

pub type Attitude { real: F64, axis: Vector }

fn about(axis: Vector, radians: F64) -> Attitude {
  Attitude { real: (radians / 2.0).cos(), axis: axis * (radians / 2.0).sin() }
}

fn Attitude.after(self, first: Attitude) -> Attitude {
  Attitude {
    real: @real * first.real - @axis.dot(first.axis),
    axis: first.axis * @real + @axis * first.real + @axis.cross(first.axis),
  }
}

// The rotation that takes a cluster from lying level to this angle.
pub fn Attitude.new(base: Base, angle: Angle) -> Attitude {
  (along, across) = (space.direction(base, angle.along), space.direction(base, angle.across))
  (east, north, up) = (Vector { x: 1.0 }, Vector { y: 1.0 }, Vector { z: 1.0 })
  pointed = about(up, along.y.atan2(along.x)).after(about(north, -along.z.asin()))
  roll = across.dot(pointed.rotate(up)).atan2(across.dot(pointed.rotate(north)))
  pointed.after(about(east, roll))
}

pub fn Attitude.rotate(self, place: Vector) -> Vector {
  twist = @axis.cross(place) * 2.0
  place + twist * @real + @axis.cross(twist)
}

// Goes this share of the way to `goal`, by the shorter way round.
pub fn Attitude.toward(self, goal: Attitude, share: F64) -> Attitude {
  agreement = @real * goal.real + @axis.dot(goal.axis)
  if agreement.abs() > 0.99999 { return goal }

  pull = share.copysign(agreement)
  (real, axis) =
    (@real * (1.0 - share) + goal.real * pull, @axis * (1.0 - share) + goal.axis * pull)
  length = real.hypot(axis.length())
  Attitude { real: real / length, axis: axis / length }
}
