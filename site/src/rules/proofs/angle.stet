part of angle

// Why a cluster that keeps its distances is at one of the listed angles. Two pairs of its oranges
// give the angle's axes, and the distances to those leave each other orange just one place to be.

// Whether peg `b` is a step along from `a`, and `d` a step across from `c`. A row has no across.
spec fn are_axes(form: Shape, a: Int, b: Int, c: Int, d: Int) -> Bool {
  pegs = form.pegs
  0 <= a < pegs.size
    and 0 <= b < pegs.size
    and 0 <= c < pegs.size
    and 0 <= d < pegs.size
    and pegs[b] == (pegs[a].0 + 1, pegs[a].1)
    and (pegs[d] == (pegs[c].0, pegs[c].1 + 1) or every peg in pegs { peg.1 == 0 })
}

// The indexes of two pegs that are this step apart, if there are any.
spec fn pegs_apart_by(form: Shape, step: Peg) -> (Int, Int) {
  from = form.pegs.find_where(peg => form.pegs.has((peg.0 + step.0, peg.1 + step.1))) else 0
  (from, form.pegs.find((form.pegs[from].0 + step.0, form.pegs[from].1 + step.1)) else 0)
}

proof fn has_axes(form: Shape) {
  spec along = pegs_apart_by(form, (1, 0))
  spec across = pegs_apart_by(form, (0, 1))
  claim are_axes(form, along.0, along.1, across.0, across.1) by { cases form }
}

// Keeping the distances keeps the angles too.
proof fn dots_are_kept(form: Shape, oranges: [Point], a: Int, b: Int, c: Int, d: Int) {
  require form.is_kept_by(oranges)
  require 0 <= a < oranges.size, 0 <= b < oranges.size, 0 <= c < oranges.size, 0 <= d < oranges.size
  claim oranges[a].to(oranges[b]).dot(oranges[c].to(oranges[d]))
    == form.grid.dot(form.pegs[a], form.pegs[b], form.pegs[c], form.pegs[d])

  dot_by_distances(oranges[a], oranges[b], oranges[c], oranges[d])
}

proof fn dot_by_distances(a: Point, b: Point, c: Point, d: Point) {
  claim 2 * a.to(b).dot(c.to(d))
    == a.to(d).squared_length()
      + b.to(c).squared_length()
      - a.to(c).squared_length()
      - b.to(d).squared_length()
}

// A way that has a peg's length, and makes its angles with the axes, is the way to that peg.
proof fn is_in_plane(grid: Grid, along: Offset, across: Offset, way: Offset, peg: Peg) {
  require along.squared_length() == 2,
    across.squared_length() == 2,
    along.dot(across) == slant(grid)
  require way.squared_length() == grid.dot((0, 0), peg, (0, 0), peg)
  require way.dot(along) == grid.dot((0, 0), peg, (0, 0), (1, 0))
  require peg.1 == 0 or way.dot(across) == grid.dot((0, 0), peg, (0, 0), (0, 1))
  claim way == lattice.steps(along, across, peg)

  // What it misses the peg by has no length.
  flat = lattice.steps(along, across, peg)
  miss = Offset { x: way.x - flat.x, y: way.y - flat.y, z: way.z - flat.z }
  prove miss.squared_length()
    == way.squared_length()
      - 2 * peg.0 * way.dot(along)
      - 2 * peg.1 * way.dot(across)
      + peg.0 * peg.0 * along.squared_length()
      + peg.1 * peg.1 * across.squared_length()
      + 2 * peg.0 * peg.1 * along.dot(across)
  prove miss.squared_length() == 0
}

proof fn is_short(way: Offset) {
  require way.squared_length() == 2
  claim -1 <= way.x <= 1 and -1 <= way.y <= 1 and -1 <= way.z <= 1
}

proof fn axes_are_listed(grid: Grid, along: Offset, across: Offset) {
  require along.squared_length() == 2,
    across.squared_length() == 2,
    along.dot(across) == slant(grid)
  claim any angle in Angle.all(grid) {
    angle.along.offset() == along and angle.across.offset() == across
  }

  is_short(along)
  is_short(across)
}

proof fn axis_is_listed(grid: Grid, along: Offset) {
  require along.squared_length() == 2
  claim any angle in Angle.all(grid) { angle.along.offset() == along }

  is_short(along)
}

proof fn axes_give_angle(form: Shape, oranges: [Point], a: Int, b: Int, c: Int, d: Int) {
  require form.is_kept_by(oranges), are_axes(form, a, b, c, d)
  claim any angle in Angle.all(form.grid) { angle.is_angle_of(form, oranges) }

  (along, across) = (oranges[a].to(oranges[b]), oranges[c].to(oranges[d]))
  is_row = every peg in form.pegs { peg.1 == 0 }
  dots_are_kept(form, oranges, a, b, c, d)
  if is_row { axis_is_listed(form.grid, along) } else { axes_are_listed(form.grid, along, across) }
  prove form.pegs[0] == (0, 0)
  if Angle.all(form.grid).first_where(
    angle => angle.along.offset() == along and (is_row or angle.across.offset() == across)
  ) is some(angle) {
    prove every i in 0..oranges.size {
      oranges[0].to(oranges[i]) == lattice.steps(along, angle.across.offset(), form.pegs[i])
    } by {
      dots_are_kept(form, oranges, 0, i, a, b)
      dots_are_kept(form, oranges, 0, i, c, d)
      is_in_plane(form.grid, along, angle.across.offset(), oranges[0].to(oranges[i]), form.pegs[i])
    }
  }
}

proof fn keeps_length(angle: Angle, a: Peg, b: Peg, way: Offset) {
  spec from = angle.way_to(a)
  spec to = angle.way_to(b)

  require way == Offset { x: to.x - from.x, y: to.y - from.y, z: to.z - from.z }

  claim way.squared_length() == angle.grid.dot(a, b, a, b)
}
