// Finds the places where a cluster fits among the gaps.
import ./angle { Angle, no_angle_bends, tumbles_reach_every_angle }
import ./lattice { Point }
import ./shape { Shape }

part proofs/fits

// Where a cluster's oranges would be.
pub type Spot = List<Point>

pub spec fn are_same_oranges(these: [Point], those: [Point]) -> Bool {
  (every orange in these { those.has(orange) }) and every orange in those { these.has(orange) }
}

// Whether the cluster could go at this spot, without bending.
pub spec fn has_room(form: Shape, spot: [Point], gaps: Set<Point>) -> Bool {
  form.is_kept_by(spot) and every orange in spot { gaps.has(orange) }
}

pub fn at_angle(form: Shape, angle: Angle, gaps: Set<Point>) -> List<Spot> {
  claim every spot in result {
    angle.is_angle_of(form, spot) and every orange in spot { gaps.has(orange) }
  }

  claim every oranges: Spot {
    if can_fill(form, angle, oranges) and every orange in oranges { gaps.has(orange) } {
      any spot in result { are_same_oranges(spot, oranges) }
    }
  }

  offsets = angle.lay(form.pegs, Point {})
  var spots = List<Spot>()

  // A shape's first peg is at its origin, so that has to go in a gap too.
  for gap in gaps {
    invariant every spot in spots {
      angle.is_angle_of(form, spot) and every orange in spot { gaps.has(orange) }
    }

    invariant every origin in gaps {
      _rest.has(origin)
        or not is_clear(form, angle, origin, gaps)
        or any spot in spots { spot.first() == origin }
    }

    if offsets.all(offset => gaps.has(gap.plus(offset))) {
      spots.push(offsets.map(offset => gap.plus(offset)))
    }
  }

  prove every oranges: Spot {
    if can_fill(form, angle, oranges) and every orange in oranges { gaps.has(orange) } {
      any spot in spots { are_same_oranges(spot, oranges) }
    }
  } by {
    finds_spot(form, angle, gaps, spots, oranges)
  }

  spots
}

// Each set of gaps that the cluster can fill, once.
pub fn anywhere(form: Shape, gaps: Set<Point>) -> List<Spot> {
  // It finds the spots that have room, and no others. That it finds each just once is only tested.
  claim every spot in result { has_room(form, spot, gaps) }
  claim every oranges: Spot {
    if has_room(form, oranges, gaps) {
      any spot in result { are_same_oranges(spot, oranges) }
    }
  }

  prove every oranges: Spot {
    if form.is_kept_by(oranges) {
      any angle in Angle.all(form.grid) { can_fill(form, angle, oranges) }
    }
  } by {
    some_angle_fills(form, oranges)
  }

  angles = distinct_angles(form)
  var spots = List<Spot>()
  for at, angle in angles {
    invariant every oranges: Spot {
      if has_room(form, oranges, gaps)
          and any done in angles[..at] { can_fill(form, done, oranges) } {
        any spot in spots { are_same_oranges(spot, oranges) }
      }
    }

    found = at_angle(form, angle, gaps)
    prove every spot in found { form.is_kept_by(spot) } by { no_angle_bends(form, angle, spot) }

    spots.append(found)
  }

  spots
}

// A symmetrical cluster looks the same at several angles, and this keeps the first of those.
pub fn distinct_angles(form: Shape) -> List<Angle> {
  claim every kept in result { kept.grid == form.grid }
  claim every angle in Angle.all(form.grid) {
    any kept in result { fills_as_much(form, kept, angle) }
  }

  var seen = Set<Spot>(), angles = List<Angle>()
  for at, angle in Angle.all(form.grid) {
    invariant every look in seen {
      any kept in angles { can_fill(form, kept, look) }
    }

    invariant every done in Angle.all(form.grid)[..at] {
      any kept in angles { fills_as_much(form, kept, done) }
    }

    look = footprint(form, angle)
    prove every kept in angles {
      if can_fill(form, kept, look) { fills_as_much(form, kept, angle) }
    } by {
      look_alike(form, kept, angle, look)
    }

    if seen.has(look) { continue }
    seen.add(look)
    angles.push(angle)
  }

  angles
}

// This is the same for two angles just if the cluster fits the same spots at both.
pub fn footprint(form: Shape, angle: Angle) -> Spot {
  claim can_fill(form, angle, result)

  laid = angle.lay(form.pegs, Point {})
  spec in_order = laid
  oranges = laid.sorted()
  look = oranges.map(orange => orange.minus(oranges[0]))
  proof fills_when_sorted(form, angle, in_order, oranges, look)
  look
}

// The angle of a cluster whose oranges are at this spot.
pub fn angle_at(form: Shape, spot: [Point]) -> Angle? {
  origin = try spot.first()
  Angle.all(form.grid).first_where(angle => angle.lay(form.pegs, origin) == spot)
}

test "every shape's first peg is at its origin" (form: Shape) { expect form.pegs[0] == (0, 0) }
