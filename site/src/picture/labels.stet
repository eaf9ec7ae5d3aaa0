// Places and paints the layers' labels in the exploded view.
import browser
import ./lens { Dot, Lens }
import ./sketch { Pen }

// A rectangle on the canvas, in pixels.
pub data Area { left: F64, top: F64, right: F64, bottom: F64 }

// This is zero for a dot that's inside.
pub fn Area.distance(self, dot: Dot) -> F64 {
  dot.distance(Dot { x: dot.x.clamp(@left, @right), y: dot.y.clamp(@top, @bottom) })
}

pub data Label { layer: Int, area: Area }

// A label is as high as its type, and this many times as wide.
const aspect = 3.3

pub fn place(lens: Lens) -> List<Label> {
  // No label is over an orange or a gap, whatever the canvas's size and wherever the camera is.
  claim every label in result {
    every point in lens.stand.positions { label.area.distance(lens.see(point)) > lens.radius() }
  }

  var placed = List<Label>()
  if lens.camera.spread == 0.0 { return placed }
  height = (0.36 * lens.scale).clamp(12.0, 19.0)
  for layer in 1..lens.stand.layers {
    corners = lens.stand.corners(layer).map(corner => lens.see(corner))
    corner = corners.max_by(dot => dot.x + 2.0 * dot.y) else continue
    left = min(corner.x + 0.3 * lens.scale, lens.width - 30.0) - aspect * height / 2.0
    top = corner.y + 0.9 * lens.scale
    area = Area { left, top, right: left + aspect * height, bottom: top + height }
    placed.push(Label { layer, area })
  }

  placed
}

// A font that's wider than the label is squeezed to fit.
pub fn paint(pen: Pen, label: Label, spread: F64) {
  Area { left, top, right, bottom } = label.area
  pen.font = "italic {bottom - top}px Georgia, 'Liberation Serif', serif"
  pen.fill_style = "rgb(246 239 220 / {0.85 * spread.powi(4)})"
  pen.text_align = :center
  pen.text_baseline = :top
  pen.fill_text("Layer {label.layer + 1}", (left + right) / 2.0, top, max_width: right - left)
}
