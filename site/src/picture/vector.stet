import math { tau }

// A position or a direction in the shop, in oranges' widths, with z pointing up.
pub data Vector { x: F64 = 0.0, y: F64 = 0.0, z: F64 = 0.0 }
pub Vector is vector

pub fn Vector.dot(self, other: Vector) -> F64 { @x * other.x + @y * other.y + @z * other.z }
pub fn Vector.length(self) -> F64 { @dot(self).sqrt() }
pub fn Vector.unit(self) -> Vector { self / @length() }

pub fn Vector.cross(self, other: Vector) -> Vector {
  Vector {
    x: @y * other.z - @z * other.y,
    y: @z * other.x - @x * other.z,
    z: @x * other.y - @y * other.x,
  }
}

// The level direction that's this many turns from east.
pub fn compass(turns: F64) -> Vector { Vector { x: (turns * tau).cos(), y: (turns * tau).sin() } }

// The same places, moved so that their middle is at zero.
pub fn centered(places: [Vector]) -> List<Vector> {
  var total = Vector {}
  for place in places { total += place }
  places.map(place => place - total / F64(places.size))
}
