// The positions that make up a pyramid. Its top orange is at the lattice's origin.
import ./lattice { Point }

// `down` steps to the corner of the layer below, and `row` and `column` step along that layer's
// edges.
pub table Base | down: Point      | row: Point      | column: Point {
  triangular   | Point(-1, -1, 0) | Point(1, 0, -1) | Point(0, 1, -1)
  square       | Point(-1, 0, -1) | Point(1, -1, 0) | Point(1, 1, 0)
}

pub type Pyramid {
  pub readonly base: Base,
  pub readonly layers: Int,
  pub readonly positions: List<Point>,
}

// The positions are listed from the bottom layer up.
pub fn Pyramid.new(base: Base, layers: Int) -> Pyramid {
  var positions = List<Point>()
  for depth in reverse 0..layers {
    for row in 0..=depth {
      last_column = if base == :square { depth } else { depth - row }
      for column in 0..=last_column { positions.push(position(base, depth, row, column)) }
    }
  }

  Pyramid { base, layers, positions }
}

fn position(base: Base, depth: Int, row: Int, column: Int) -> Point {
  base.down.times(depth).plus(base.row.times(row)).plus(base.column.times(column))
}

// The bottom layer is number 0.
pub fn Pyramid.layer_of(self, point: Point) -> Int {
  height = match @base {
    :triangular => (point.x + point.y + point.z) / 2
    :square => point.z
  }

  @layers - 1 + height
}

// The corners of a layer, in order around it.
pub fn Pyramid.corners(self, layer: Int) -> List<Point> {
  depth = @layers - 1 - layer
  places: List<(Int, Int)> = match @base {
    :triangular => [(0, 0), (depth, 0), (0, depth)]
    :square => [(0, 0), (depth, 0), (depth, depth), (0, depth)]
  }

  places.map(((row, column)) => position(@base, depth, row, column))
}

// Whether an orange at `upper` would rest on one at `lower`.
pub fn Pyramid.rests_on(self, upper: Point, lower: Point) -> Bool {
  @layer_of(upper) == @layer_of(lower) + 1 and upper.squared_distance(lower) == lattice.touching
}
