// The twelve ways from an orange to one that it touches.
fn steps() -> List<Point> {
  cube = List.filled_by(27, n => Point(n % 3 - 1, n / 3 % 3 - 1, n / 9 - 1))
  cube.filter(step => step.dot(step) == 2)
}

test "the angles are all the ways to put a grid's axes on the lattice, once each" {
  (grid, dot, count) = each((Grid.square, 0, 24), (Grid.honeycomb, 1, 48))
  angles = Angle.all(grid)
  expect angles.size == count
  for along in steps() {
    for across in steps().filter(step => step.dot(along) == dot) {
      expect angles.count(angle => angle.along == along and angle.across == across) == 1
    }
  }
}

fn repeated(start: Angle, tumble: Tumble, times: Int) -> Angle {
  var angle = start
  for _ in 0..times { angle = angle.tumbled(tumble) }
  angle
}

test "each tumble comes back to where it began" {
  (grid, turns, tilts) = each((Grid.square, 4, 3), (Grid.honeycomb, 6, 4))
  for angle in Angle.all(grid) {
    expect angle.tumbled(:turn_left).tumbled(:turn_right) == angle
    expect repeated(angle, :turn_left, turns) == angle
    expect repeated(angle, :flip, 2) == angle
    expect repeated(angle, :tilt, tilts) == angle
  }
}

test "a bend is laid along the angle's axes" {
  expect Angle(:honeycomb).lay(shape.Shape.elbow_3.pegs, Point(0, 0, 2))
    == [Point(0, 0, 2), Point(1, 0, 1), Point(1, 1, 0)]
}
