// The arrow on an orange that's to be lifted: how it's painted, and when a pointer is on it.
import browser
import ./lens { Dot }
import ./sketch { Pen, circle, fill, path, stroke }
import ./variety

const rim_width = 1.0
const finger_margin = 6.0

// `dot` and `radius` are those of the orange.
pub data Arrow { cluster: Int, dot: Dot, radius: F64 }

// A patch of its own peel shows whose arrow it is, when another orange is in front. The arrow is
// white with a dark edge, which shows on any peel.
pub fn Arrow.paint(self, pen: Pen) {
  circle(pen, @dot, @patch_radius())
  fill(pen, variety.of(@cluster).color())
  stroke(pen, "#14202b", rim_width)
  path(pen, @corners())
  stroke(pen, "#14202b", @edge_width())
  fill(pen, "#ffffff")
}

fn Arrow.patch_radius(self) -> F64 { 0.42 * @radius }
fn Arrow.reach(self) -> F64 { max(4.2, 0.27 * @radius) }
fn Arrow.edge_width(self) -> F64 { max(2.2, 0.3 * @reach()) }

fn Arrow.corners(self) -> List<Dot> {
  half = [(0.0, -1.0), (0.9, 0.1), (0.36, 0.1), (0.36, 0.95)].map(((x, y)) => Dot { x, y })
  whole = half + half.reversed().map(corner => Dot { ..corner, x: -corner.x })
  whole.map(corner => @dot + corner * @reach())
}

// The arrow that the pointer is on, of these in the order that they're painted.
pub fn under(arrows: [Arrow], pointer: Dot, is_finger: Bool) -> Arrow? {
  // A pointer that's on several is on the one that's painted last.
  claim every i, arrow in arrows {
    if arrow.covers(pointer) and arrows[i + 1..].all(later => not later.covers(pointer)) {
      identical(result, some(arrow))
    }
  }

  // Off them all, only a finger counts as on one, and then on the nearest within six pixels.
  claim if not arrows.any(arrow => arrow.covers(pointer)) {
    match result {
      some(found) => is_finger
        and found.pixels_off_patch(pointer) <= 6.0
        and arrows.any(arrow => identical(arrow, found))
        and not arrows.any(
          other => other.pixels_off_patch(pointer) < found.pixels_off_patch(pointer)
        )
      none => not (is_finger and arrows.any(arrow => arrow.pixels_off_patch(pointer) <= 6.0))
    }
  }

  if arrows.last_where(arrow => arrow.covers(pointer)) is some(top) { return top }
  if not is_finger { return none }
  near = arrows.filter(arrow => arrow.pixels_off_patch(pointer) <= finger_margin)
  near.reversed().min_by(arrow => arrow.pixels_off_patch(pointer))
}

// An arrow stops shrinking before its patch does, so the tips of a small one stick out.
fn Arrow.covers(self, pointer: Dot) -> Bool {
  @pixels_off_patch(pointer) <= 0.0 or is_on_line(@corners(), @edge_width(), pointer)
}

// This is negative inside the patch, which ends at the outside of its rim.
fn Arrow.pixels_off_patch(self, pointer: Dot) -> F64 {
  @dot.distance(pointer) - (@patch_radius() + rim_width / 2.0)
}

fn is_on_line(corners: [Dot], width: F64, pointer: Dot) -> Bool {
  for i in 1..corners.size {
    (side, offset) = (corners[i] - corners[i - 1], pointer - corners[i - 1])
    share = (offset.x * side.x + offset.y * side.y) / (side.x * side.x + side.y * side.y)
    if offset.distance(side * share.clamp(0.0, 1.0)) <= width / 2.0 { return true }
  }

  false
}
