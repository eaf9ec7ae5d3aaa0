// The positions that make up a pyramid. Its top orange is at the lattice's origin.
import ./lattice { Point }

part proofs/pyramid

// `down` steps to the corner of the layer below, and `row` and `column` step along that layer's
// edges.
pub table Base | down: Point      | row: Point      | column: Point {
  triangular   | Point(-1, -1, 0) | Point(1, 0, -1) | Point(0, 1, -1)
  square       | Point(-1, 0, -1) | Point(1, -1, 0) | Point(1, 1, 0)
}

pub type Pyramid {
  pub readonly base: Base,
  pub readonly layers: Int,
  pub readonly positions: List<Point>,
}
  claim every point in @positions { is_inside(@base, @layers, point) }
  claim @layers <= 0 or @positions.has(Point {})
  claim every j in 0..@positions.size {
    every i in 0..j { @positions[i] != @positions[j] }
  }

spec fn is_inside(base: Base, layers: Int, point: Point) -> Bool {
  (x, y, z) = (point.x, point.y, point.z)
  is_under_slopes = match base {
    :triangular => x >= y + z and y >= x + z and z >= x + y
    :square => -z >= x + y and -z >= x - y and -z >= y - x and -z >= -x - y
  }

  (x + y + z) % 2 == 0 and is_under_slopes and base.height_of(point) > -2 * layers
}

// How far a point is above the top orange, in halves of a layer.
pub spec fn Base.height_of(self, point: Point) -> Int {
  if self == :triangular { point.x + point.y + point.z } else { 2 * point.z }
}

// The positions are listed from the bottom layer up.
pub fn Pyramid.new(base: Base, layers: Int) -> Pyramid {
  claim result.base == base and result.layers == layers

  // They're all of the lattice's points that are inside the pyramid's faces.
  claim every point: Point {
    result.positions.has(point) == is_inside(base, layers, point)
  }

  var positions = List<Point>()
  for depth in reverse 0..layers {
    invariant is_listed_up_to(positions, base, layers, depth - 1, 0, 0)

    for row in 0..depth + 1 {
      // The rows before this one are listed in full.
      invariant is_listed_up_to(positions, base, layers, depth, row, 0)

      columns = if base == :square { depth + 1 } else { depth + 1 - row }
      for column in 0..columns {
        invariant is_listed_up_to(positions, base, layers, depth, row, column)

        positions.push(position(base, depth, row, column))
      }
    }
  }

  Pyramid { base, layers, positions }
}

fn position(base: Base, depth: Int, row: Int, column: Int) -> Point {
  claim place_of(base, result) == (2 * depth, 2 * row, 2 * column)

  base.down.times(depth).plus(base.row.times(row)).plus(base.column.times(column))
}

pub proof fn Pyramid.positions_are_apart(self, a: Point, b: Point) {
  require @positions.has(a), @positions.has(b)
  claim a == b or a.to(b).squared_length() >= lattice.touching
}

// The bottom layer is number 0.
pub fn Pyramid.layer_of(self, point: Point) -> Int {
  claim if @positions.has(point) { 2 * result == 2 * (@layers - 1) + @base.height_of(point) }

  height = match @base {
    :triangular => (point.x + point.y + point.z) / 2
    :square => point.z
  }

  @layers - 1 + height
}

// The corners of a layer, in order around it.
pub fn Pyramid.corners(self, layer: Int) -> List<Point> {
  depth = @layers - 1 - layer
  places: List<(Int, Int)> = match @base {
    :triangular => [(0, 0), (depth, 0), (0, depth)]
    :square => [(0, 0), (depth, 0), (depth, depth), (0, depth)]
  }

  places.map(((row, column)) => position(@base, depth, row, column))
}

// Whether an orange at `upper` would rest on one at `lower`.
pub fn Pyramid.rests_on(self, upper: Point, lower: Point) -> Bool {
  claim if @positions.has(upper) and @positions.has(lower) {
    result
      == (upper.to(lower).squared_length() == lattice.touching
        and @base.height_of(upper) > @base.height_of(lower))
  }

  prove if upper.to(lower).squared_length() == lattice.touching {
    @base.height_of(upper) <= @base.height_of(lower) + 2
  }

  @layer_of(upper) == @layer_of(lower) + 1 and upper.squared_distance(lower) == lattice.touching
}
