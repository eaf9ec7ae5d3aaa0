part of pyramid

// How far the listing of positions has got.

// Twice a point's depth, row and column.
spec fn place_of(base: Base, point: Point) -> (Int, Int, Int) {
  (x, y, z) = (point.x, point.y, point.z)
  match base {
    :triangular => (-(x + y + z), x - y - z, y - x - z)
    :square => (-2 * z, x - y - z, x + y - z)
  }
}

// Whether a point is listed before the one at this depth, row and column.
spec fn comes_before(base: Base, point: Point, depth: Int, row: Int, column: Int) -> Bool {
  (its_depth, its_row, its_column) = place_of(base, point)
  its_depth > 2 * depth
    or (its_depth == 2 * depth
      and (its_row < 2 * row or (its_row == 2 * row and its_column < 2 * column)))
}

spec fn is_listed_up_to(
  positions: [Point],
  base: Base,
  layers: Int,
  depth: Int,
  row: Int,
  column: Int,
) -> Bool {
  (every point: Point {
    positions.has(point)
      == (is_inside(base, layers, point) and comes_before(base, point, depth, row, column))
  })
    and every j in 0..positions.size {
      every i in 0..j { positions[i] != positions[j] }
    }
}
