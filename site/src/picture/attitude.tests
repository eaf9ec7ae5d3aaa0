import ../rules/lattice { Point }
import ../rules/shape { Shape }
import ./bunch

test "a cluster hangs at just the angle at which it would land" (form: Shape, base: Base) {
  for angle in Angle.all(form.grid) {
    landed =
      vector.centered(angle.lay(form.pegs, Point {}).map(step => space.direction(base, step)))
    for i, place in bunch.lying_flat(form) {
      expect (Attitude(base, angle).rotate(place) - landed[i]).length() < 0.0001
    }
  }
}

test "it keeps its shape partway through a tumble" (form: Shape, from: u8, to: u8, share: u8) {
  angles = Angle.all(form.grid).map(angle => Attitude(:square, angle))
  (start, goal) = (angles[Int(from) % angles.size], angles[Int(to) % angles.size])
  midway = start.toward(goal, F64(share) / 255.0)
  for a in bunch.lying_flat(form) {
    for b in bunch.lying_flat(form) {
      expect (midway.rotate(a) - midway.rotate(b)).length().is_near((a - b).length(), 0.0001)
    }
  }
}
