// The angles at which a flat cluster can sit among stacked spheres, and the tumbles between them.
import ./lattice { Offset, Point, touching }
import ./shape { Grid, Peg, Shape, slant }

part proofs/angle

pub type Tumble = turn_left | turn_right | flip | tilt

// An angle says which way each axis of a cluster's grid points.
pub type Angle { pub readonly grid: Grid, pub readonly along: Point, pub readonly across: Point }
  // However it's tumbled, each axis is one orange long, and they meet as they do on the grid.
  claim @along.dot(@along) == touching and @across.dot(@across) == touching
  claim @along.dot(@across) == slant(@grid)

// The angle at which a cluster lies flat, in the kind of pyramid whose layers have its grid.
pub fn Angle.new(grid: Grid) -> Angle {
  match grid {
    :square => Angle { grid, along: Point(1, -1, 0), across: Point(1, 1, 0) }
    :honeycomb => Angle { grid, along: Point(1, 0, -1), across: Point(0, 1, -1) }
  }
}

// A turn or a flip keeps a cluster in its plane, and a tilt takes it to the next plane.
pub fn Angle.tumbled(self, tumble: Tumble) -> Angle {
  claim result.grid == @grid

  lean = slant(@grid)
  (along, across) = match tumble {
    :turn_left => (@across, @across.times(lean).minus(@along))
    :turn_right => (@along.times(lean).minus(@across), @along)
    :flip => (@along, @along.times(lean).minus(@across))
    :tilt => (tilted(@along, @grid), tilted(@across, @grid))
  }

  Angle { grid: @grid, along, across }
}

// A third of a turn about the lattice's diagonal visits its three square planes, and a quarter of
// a turn about its z axis visits its four honeycombs.
fn tilted(step: Point, grid: Grid) -> Point {
  match grid {
    :square => Point(step.y, step.z, step.x)
    :honeycomb => Point(-step.y, step.x, step.z)
  }
}

const square_angles = tumble_through(:square)
const honeycomb_angles = tumble_through(:honeycomb)

// Every angle, in an order where each is usually one tumble from the last.
pub fn Angle.all(grid: Grid) -> List<Angle> {
  claim every angle in result { angle.grid == grid }

  if grid == :square { square_angles } else { honeycomb_angles }
}

fn tumble_through(grid: Grid) -> List<Angle> {
  (planes, turns) = if grid == :square { (3, 4) } else { (4, 6) }
  var angles = List<Angle>(), angle = Angle(grid)
  for _ in 0..planes {
    for _ in 0..2 {
      for _ in 0..turns {
        angles.push(angle)
        angle = angle.tumbled(:turn_left)
      }

      angle = angle.tumbled(:flip)
    }

    angle = angle.tumbled(:tilt)
  }

  angles
}

// The way from the grid's corner to a peg.
pub spec fn Angle.way_to(self, peg: Peg) -> Offset {
  lattice.steps(@along.offset(), @across.offset(), peg)
}

// Whether a cluster's oranges are where this angle puts them.
pub spec fn Angle.is_angle_of(self, form: Shape, oranges: [Point]) -> Bool {
  oranges.size == form.pegs.size
    and every i in 0..oranges.size { oranges[0].to(oranges[i]) == @way_to(form.pegs[i]) }
}

pub proof fn no_angle_bends(form: Shape, angle: Angle, oranges: [Point]) {
  require angle.grid == form.grid, angle.is_angle_of(form, oranges)
  claim form.is_kept_by(oranges)

  prove every i in 0..oranges.size {
    every j in 0..oranges.size {
      oranges[i].to(oranges[j]).squared_length()
        == form.grid.dot(form.pegs[i], form.pegs[j], form.pegs[i], form.pegs[j])
    }
  } by {
    keeps_length(angle, form.pegs[i], form.pegs[j], oranges[i].to(oranges[j]))
  }
}

// The tumbles reach every way that a cluster can sit in the lattice without bending.
pub proof fn tumbles_reach_every_angle(form: Shape, oranges: [Point]) {
  require form.is_kept_by(oranges)
  claim any angle in Angle.all(form.grid) { angle.is_angle_of(form, oranges) }

  has_axes(form)
  (a, b) = pegs_apart_by(form, (1, 0))
  (c, d) = pegs_apart_by(form, (0, 1))
  axes_give_angle(form, oranges, a, b, c, d)
}

// Where a peg is, when the grid is at this angle and its corner is at `origin`.
pub fn Angle.locate(self, peg: Peg, origin: Point) -> Point {
  origin.plus(@along.times(peg.0)).plus(@across.times(peg.1))
}

pub fn Angle.lay(self, pegs: [Peg], origin: Point) -> List<Point> {
  // No angle bends or stretches a cluster.
  claim result.size == pegs.size
  claim every i in 0..pegs.size { origin.to(result[i]) == @way_to(pegs[i]) }
  claim every i in 0..pegs.size {
    every j in 0..pegs.size {
      result[i].to(result[j]).squared_length() == @grid.dot(pegs[i], pegs[j], pegs[i], pegs[j])
    }
  }

  pegs.map(peg => @locate(peg, origin))
}
