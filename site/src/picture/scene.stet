// Paints the pyramid and all that's in it.
import browser
import ../rules/stack { Stack }
import ./furniture
import ./lens { Dot, Lens }
import ./sketch { Pen, circle, fill, path, stroke }

// All that a picture depends on, so that it's only painted again when this changes.
pub data Scene { lens: Lens, stack: Stack }

pub fn paint(pen: Pen, scene: Scene) {
  furniture.paint(pen, scene.lens)
  for dot in scene.stack.gaps().map(gap => scene.lens.see(gap)).sorted_by(dot => dot.nearness) {
    paint_gap(pen, dot, scene.lens.radius())
  }
}

fn paint_gap(pen: Pen, dot: Dot, radius: F64) {
  circle(pen, dot, radius)
  fill(pen, "rgb(225 245 235 / 0.06)")
  stroke(pen, "rgb(225 245 235 / 0.22)", 1.0)
  circle(pen, dot, 0.13 * radius)
  fill(pen, "rgb(250 245 225 / 0.75)")
}
