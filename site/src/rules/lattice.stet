// Stacked spheres sit on one lattice, whether the stack is square or triangular. It's the points
// whose whole coordinates add up to an even number, so the rules never need a fraction.
import json { Json }

pub data Point { x: Int = 0, y: Int = 0, z: Int = 0 }
pub Point is Json
pub Point is Ordered

// The squared distance between the centers of two oranges that touch.
pub const touching = 2

pub fn Point.new(x: Int, y: Int, z: Int) -> Point { Point { x, y, z } }

pub fn Point.plus(self, other: Point) -> Point { Point(@x + other.x, @y + other.y, @z + other.z) }
pub fn Point.minus(self, other: Point) -> Point { Point(@x - other.x, @y - other.y, @z - other.z) }
pub fn Point.times(self, factor: Int) -> Point { Point(@x * factor, @y * factor, @z * factor) }
pub fn Point.dot(self, other: Point) -> Int { @x * other.x + @y * other.y + @z * other.z }

pub fn Point.squared_distance(self, other: Point) -> Int {
  between = @minus(other)
  between.dot(between)
}

expect Point(1, 2, 3).squared_distance(Point(2, 0, 6)) == 14
