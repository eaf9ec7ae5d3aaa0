// Places and paints the layers' labels in the exploded view.
import browser
import ./lens { Dot, Lens }
import ./sketch { Pen }
import ./vector { compass }

// A rectangle on the canvas, in pixels.
pub data Area { left: F64, top: F64, right: F64, bottom: F64 }

// This is zero for a dot that's inside.
pub fn Area.distance(self, dot: Dot) -> F64 {
  dot.distance(Dot { x: dot.x.clamp(@left, @right), y: dot.y.clamp(@top, @bottom) })
}

fn Area.overlaps(self, other: Area) -> Bool {
  @left < other.right and other.left < @right and @top < other.bottom and other.top < @bottom
}

fn Area.widened(self, margin: F64) -> Area {
  Area {
    left: @left - margin,
    top: @top - margin,
    right: @right + margin,
    bottom: @bottom + margin,
  }
}

pub fn around(center: Dot, width: F64, height: F64) -> Area {
  (left, top) = (center.x - width / 2.0, center.y - height / 2.0)
  Area { left, top, right: left + width, bottom: top + height }
}

pub data Label { layer: Int, area: Area }

// A label is as high as its type, and this many times as wide.
const aspect = 3.3

// The pixels between a label and the canvas's edge, a button or another label. The awning hangs
// this far over the canvas.
const clearance = 4.0

// Each raised layer's label takes the first place round it that's clear of the pyramid, of `taken`
// and of the other labels. It's left out if there's none, as when the layers have hardly parted.
pub fn place(lens: Lens, taken: [Area]) -> List<Label> {
  // No label is over an orange or a gap, whatever the canvas's size and wherever the camera is.
  claim every label in result {
    every point in lens.stand.positions { label.area.distance(lens.see(point)) > lens.radius() }
  }

  var placed = List<Label>()
  if lens.camera.spread == 0.0 { return placed }
  for layer in 1..lens.stand.layers {
    obstacles = taken + placed.map(label => label.area)
    area = places_round(lens, layer).first_where(area => {
      has_room(lens, area, obstacles) and hides_nothing(lens, area) and is_beside(lens, area, layer)
    }) else continue

    placed.push(Label { layer, area })
  }

  placed
}

// The first is under the layer's right-hand corner, or for the top orange, which has little room
// there, above it. The rest go further round, on either side.
fn places_round(lens: Lens, layer: Int) -> List<Area> {
  height = (0.36 * lens.scale).clamp(12.0, 19.0)
  width = aspect * height
  rightmost = (lens.width - clearance - width / 2.0).floor()
  corners = lens.stand.corners(layer).map(corner => lens.see(corner))
  first = if layer == lens.stand.layers - 1 { -6 } else { 5 }
  var places = List<Area>()
  for attempt in 0..24 {
    steps = if attempt % 2 == 0 { attempt / 2 } else { -(attempt + 1) / 2 }
    way = compass(F64(first + steps) / 24.0)
    outermost = corners.sorted_by(dot => -dot.x * way.x - dot.y * way.y)

    // A corner may be too near the next layer, so the middle of a side is tried too.
    for from in [outermost[0], (outermost[0] + outermost[1]) / 2.0] {
      // The label's near edge, or on a diagonal its near corner, is just off the oranges and the
      // glass shelf that shows below them.
      x = from.x + lens.scale * 0.7 * way.x + width * (0.75 * way.x).clamp(-0.5, 0.5)
      y = from.y + lens.scale * (0.15 + 0.7 * way.y) + height * (0.75 * way.y).clamp(-0.5, 0.5)
      places.push(around(Dot { x: min(x, rightmost), y }, width, height))
    }
  }

  places
}

fn has_room(lens: Lens, area: Area, obstacles: [Area]) -> Bool {
  needed = area.widened(clearance)
  0.0 <= needed.left
    and needed.right <= lens.width
    and 0.0 <= needed.top
    and needed.bottom <= lens.height
    and not obstacles.any(other => needed.overlaps(other))
}

fn hides_nothing(lens: Lens, area: Area) -> Bool {
  lens.stand.positions.all(point => area.distance(lens.see(point)) > lens.radius())
}

// Whether every other layer is at least half as far again, so that it's plain which one is meant.
fn is_beside(lens: Lens, area: Area, layer: Int) -> Bool {
  distances =
    lens.stand.positions.map(point => (area.distance(lens.see(point)), lens.stand.layer_of(point)))
  (least, _) = distances.min_by(((distance, _)) => distance) else return false
  distances.all(((distance, other)) => other == layer or distance >= 1.5 * least)
}

// A font that's wider than the label is squeezed to fit.
pub fn paint(pen: Pen, label: Label, spread: F64) {
  Area { left, top, right, bottom } = label.area
  pen.font = "italic {bottom - top}px Georgia, 'Liberation Serif', serif"
  pen.fill_style = "rgb(246 239 220 / {0.85 * spread.powi(4)})"
  pen.text_align = :center
  pen.text_baseline = :top
  pen.fill_text("Layer {label.layer + 1}", (left + right) / 2.0, top, max_width: right - left)
}
