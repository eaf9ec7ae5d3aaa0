// Paints the marks that go over the oranges, so that they can be seen even when they're buried.
import browser
import ./lens { Dot }
import ./sketch { Pen, circle, fill, path, stroke }

pub type Mark = aimed | hinted | buried | unreachable

pub fn paint(pen: Pen, mark: Mark, dot: Dot, radius: F64) {
  match mark {
    :aimed => {
      circle(pen, dot, radius)
      stroke(pen, "#fffaf0", 2.0, dashes: [5.0, 6.0])
    }
    :hinted => {
      circle(pen, dot, radius)
      stroke(pen, "#c8f59a", 3.5)
    }
    :buried => {
      circle(pen, dot, max(4.5, 0.26 * radius))
      fill(pen, "#7fd4ff")
      stroke(pen, "#0c2433", 1.5)
    }
    :unreachable => paint_cross(pen, dot, max(4.0, 0.2 * radius))
  }
}

fn paint_cross(pen: Pen, dot: Dot, reach: F64) {
  for (color, width) in [("#2a0d0a", 0.95), ("#ff5f52", 0.55)] {
    for arm in [Dot { x: reach, y: reach }, Dot { x: reach, y: -reach }] {
      path(pen, [dot - arm, dot + arm])
      stroke(pen, color, width * reach)
    }
  }
}
