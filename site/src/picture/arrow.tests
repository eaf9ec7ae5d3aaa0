import ./vector { compass }

// With its rim, each of these patches has a radius of 11 pixels.
fn arrow_at(cluster: Int, x: F64) -> Arrow {
  Arrow { cluster, dot: Dot { x, y: 0.0 }, radius: 25.0 }
}

fn cluster_at(arrows: [Arrow], x: F64, is_finger: Bool) -> Int? {
  under(arrows, Dot { x, y: 0.0 }, is_finger)?.cluster
}

test "a mouse has the whole round patch, and a finger has six pixels more" {
  (is_finger, edge) = each((false, 11.0), (true, 17.0))
  only = arrow_at(3, 0.0)
  for step in 0..24 {
    way = compass(F64(step) / 24.0)
    for distance in [0.0, 5.0, edge - 0.1, edge + 0.1, 30.0] {
      pointer = Dot { x: way.x, y: way.y } * distance
      expect under([only], pointer, is_finger) == if distance < edge { only } else { none }
    }
  }

  expect cluster_at([], 0.0, is_finger) is none
}

test "where patches overlap, the top one counts, even on the middle of the other" (
  is_finger: Bool,
) {
  (left, right) = (arrow_at(1, 0.0), arrow_at(2, 10.0))
  expect cluster_at([left, right], 0.0, is_finger) == 2
  expect cluster_at([right, left], 10.0, is_finger) == 1

  // The margin of the top one takes nothing from what shows of the other.
  expect cluster_at([left, right], -2.0, is_finger) == 1
}

test "a finger between two patches is on the nearer, or in a tie the top one" {
  (left, right) = (arrow_at(1, 0.0), arrow_at(2, 30.0))
  arrows = each([left, right], [right, left])
  expect cluster_at(arrows, 14.0, true) == 1 and cluster_at(arrows, 16.0, true) == 2
  expect cluster_at(arrows, 15.0, true) == arrows[1].cluster
  expect cluster_at(arrows, 14.0, false) is none
}

test "a mouse is on a tip that sticks out of a small patch, but not on the space beside it" {
  // The patch ends at 3.44 pixels, and the point of the arrow at 5.3.
  small = Arrow { cluster: 0, dot: Dot { x: 0.0, y: 0.0 }, radius: 7.0 }
  for (x, y) in [(0.0, -5.2), (-4.7, 0.4), (4.7, 0.4), (0.0, 3.5), (1.5, 5.0)] {
    expect under([small], Dot { x, y }, false) == small
  }

  for (x, y) in [(0.0, -5.4), (3.0, -3.0), (-3.0, 3.0), (0.0, 5.2)] {
    expect under([small], Dot { x, y }, false) is none
  }
}
