// Paints the marks that go over the oranges, so that they can be seen even when they're buried.
import browser
import ./lens { Dot }
import ./sketch { Pen, circle, fill, path, stroke }
import ./variety

pub type Mark = aimed | hinted | buried | unreachable | to_lift(cluster: Int)

pub fn paint(pen: Pen, mark: Mark, dot: Dot, radius: F64) {
  match mark {
    :aimed => {
      circle(pen, dot, radius)
      stroke(pen, "#fffaf0", 2.0, dashes: [5.0, 6.0])
    }
    :hinted => {
      circle(pen, dot, radius)
      stroke(pen, "#c8f59a", 3.5)
    }
    :buried => {
      circle(pen, dot, max(4.5, 0.26 * radius))
      fill(pen, "#7fd4ff")
      stroke(pen, "#0c2433", 1.5)
    }
    :unreachable => paint_cross(pen, dot, max(4.0, 0.2 * radius))
    // A patch of its own peel shows whose arrow it is, when another orange is in front.
    :to_lift(cluster) => {
      circle(pen, dot, 0.42 * radius)
      fill(pen, variety.of(cluster).color())
      stroke(pen, "#14202b", 1.0)
      paint_arrow(pen, dot, max(4.2, 0.27 * radius))
    }
  }
}

fn paint_cross(pen: Pen, dot: Dot, reach: F64) {
  for (color, width) in [("#2a0d0a", 0.95), ("#ff5f52", 0.55)] {
    for arm in [Dot { x: reach, y: reach }, Dot { x: reach, y: -reach }] {
      path(pen, [dot - arm, dot + arm])
      stroke(pen, color, width * reach)
    }
  }
}

// It's white with a dark edge, which shows on any peel.
fn paint_arrow(pen: Pen, dot: Dot, reach: F64) {
  half = [(0.0, -1.0), (0.9, 0.1), (0.36, 0.1), (0.36, 0.95)].map(((x, y)) => Dot { x, y })
  outline = half + half.reversed().map(corner => Dot { ..corner, x: -corner.x })
  path(pen, outline.map(corner => dot + corner * reach))
  stroke(pen, "#14202b", max(2.2, 0.3 * reach))
  fill(pen, "#ffffff")
}
