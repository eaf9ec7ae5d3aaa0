// Finds the places where a cluster fits among the gaps.
import ./angle { Angle }
import ./lattice { Point }
import ./shape { Shape }

// Where a cluster's oranges would be.
pub type Spot = List<Point>

pub fn at_angle(form: Shape, held: Angle, gaps: Set<Point>) -> List<Spot> {
  offsets = held.lay(form.pegs, Point {})
  var spots = List<Spot>()

  // A shape's first peg is at its origin, so that has to go in a gap too.
  for gap in gaps {
    if offsets.all(offset => gaps.has(gap.plus(offset))) {
      spots.push(offsets.map(offset => gap.plus(offset)))
    }
  }

  spots
}

// Each set of gaps that the cluster can fill, once.
pub fn anywhere(form: Shape, gaps: Set<Point>) -> List<Spot> {
  distinct_angles(form).flat_map(held => at_angle(form, held, gaps))
}

// A symmetrical cluster looks the same at several angles, and this keeps the first of those.
pub fn distinct_angles(form: Shape) -> List<Angle> {
  var seen = Set<Spot>(), angles = List<Angle>()
  for held in angle.all(form.grid) {
    look = outline(form, held)
    if seen.has(look) { continue }
    seen.add(look)
    angles.push(held)
  }

  angles
}

// This is the same for two angles just if the cluster fits the same spots at both.
pub fn outline(form: Shape, held: Angle) -> Spot {
  oranges = held.lay(form.pegs, Point {}).sorted()
  oranges.map(orange => orange.minus(oranges[0]))
}

// The angle of a cluster whose oranges are at this spot.
pub fn angle_at(form: Shape, spot: [Point]) -> Angle? {
  origin = try spot.first()
  angle.all(form.grid).first_where(held => held.lay(form.pegs, origin) == spot)
}

test "every shape's first peg is at its origin" (form: Shape) { expect form.pegs[0] == (0, 0) }
