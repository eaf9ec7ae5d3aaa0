// Stacked spheres sit on one lattice, whether the stack is square or triangular. It's the points
// whose whole coordinates add up to an even number, so the rules never need a fraction.
import json { Json }

pub data Point { x: Int = 0, y: Int = 0, z: Int = 0 }
pub Point is Json
pub Point is Ordered

// The squared distance between the centers of two oranges that touch.
pub const touching = 2

pub fn Point.new(x: Int, y: Int, z: Int) -> Point { Point { x, y, z } }

pub fn Point.plus(self, other: Point) -> Point { Point(@x + other.x, @y + other.y, @z + other.z) }
pub fn Point.minus(self, other: Point) -> Point { Point(@x - other.x, @y - other.y, @z - other.z) }
pub fn Point.times(self, factor: Int) -> Point { Point(@x * factor, @y * factor, @z * factor) }
pub fn Point.dot(self, other: Point) -> Int { @x * other.x + @y * other.y + @z * other.z }

pub fn Point.squared_distance(self, other: Point) -> Int {
  claim result == @to(other).squared_length() and result == other.to(self).squared_length()

  between = @minus(other)
  between.dot(between)
}

// A way from one point to another. Claims measure with these, which can't overflow and share no
// code with what they judge.
pub spec data Offset { x: Int, y: Int, z: Int }

pub spec fn Point.to(self, other: Point) -> Offset {
  Offset { x: other.x - @x, y: other.y - @y, z: other.z - @z }
}

pub spec fn Point.offset(self) -> Offset { Offset { x: @x, y: @y, z: @z } }
pub spec fn Offset.dot(self, other: Offset) -> Int { @x * other.x + @y * other.y + @z * other.z }
pub spec fn Offset.squared_length(self) -> Int { @dot(self) }

// So many steps one way, and so many another.
pub spec fn steps(along: Offset, across: Offset, count: (Int, Int)) -> Offset {
  Offset {
    x: along.x * count.0 + across.x * count.1,
    y: along.y * count.0 + across.y * count.1,
    z: along.z * count.0 + across.z * count.1,
  }
}

expect Point(1, 2, 3).squared_distance(Point(2, 0, 6)) == 14
