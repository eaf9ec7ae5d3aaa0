// The shower of orange blossom and leaves over a finished pyramid.
import browser
import math { pi, tau }
import ./lens { Lens }
import ./sketch { Pen, fill }

const petal_count = 90

// `progress` goes from 0 to 1 as they fall.
pub fn paint(pen: Pen, lens: Lens, progress: F64) {
  if progress >= 1.0 { return }
  for petal in 0..petal_count {
    fall = 1.7 * progress - 0.7 * scatter(petal, 1.0)
    if not (0.0 < fall < 1.0) { continue }

    sway = tau * (scatter(petal, 2.0) + fall)
    is_leaf = petal % 3 == 0
    size = (if is_leaf { 13.0 } else { 7.0 }) + 5.0 * scatter(petal, 3.0)
    x = lens.width * scatter(petal, 4.0) + 24.0 * sway.sin()
    pen.global_alpha = min(1.0, 3.0 * (pi * fall).sin())
    pen.begin_path()
    pen.ellipse(x, lens.height * fall, size, 0.45 * size * (2.0 * sway).cos().abs(), sway, 0, tau)
    fill(pen, if is_leaf { "#6fae45" } else { "#fff7e6" })
  }

  pen.global_alpha = 1.0
}

// A number from 0 to 1 that looks random, but is the same for a petal in every frame.
fn scatter(petal: Int, purpose: F64) -> F64 {
  ((F64(petal) * 12.9898 + purpose * 78.233).sin() * 43758.5453).floor_mod(1.0)
}
