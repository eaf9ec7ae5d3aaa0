// Paints what the oranges stand on: a wooden turntable, a paper tray, and in the exploded view a
// glass shelf for each layer.
import browser
import ./lens { Dot, Lens, board_radius, orange_radius }
import ./sketch { Pen, fill, oval, path, stroke }
import ./space
import ./vector { Vector, compass }

const floor = Vector { z: -orange_radius }

pub fn paint(pen: Pen, lens: Lens) {
  paint_board(pen, lens)
  paint_tray(pen, lens)
  for layer in 1..lens.stand.layers { paint_shelf(pen, lens, layer) }
}

// A level circle, which is seen as an oval.
fn disc(pen: Pen, lens: Lens, center: Dot, radius: F64) {
  oval(pen, center, radius * lens.scale, radius * lens.scale * lens.camera.pitch.sin())
}

fn paint_board(pen: Pen, lens: Lens) {
  radius = board_radius(lens.stand)
  (top, bottom) = (lens.project(floor), lens.project(floor + Vector { z: -0.22 }))
  for ring in 1..=6 {
    disc(pen, lens, lens.project(floor + Vector { z: -0.32 }), radius * (0.96 + 0.016 * F64(ring)))
    fill(pen, "rgb(0 10 5 / 0.07)")
  }

  reach = radius * lens.scale
  rim = pen.create_linear_gradient(top.x - reach, 0, top.x + reach, 0)
  rim.add_color_stop(0, "#6b4322")
  rim.add_color_stop(0.3, "#855628")
  rim.add_color_stop(1, "#4f2f17")
  pen.fill_style = rim
  disc(pen, lens, bottom, radius)
  pen.fill()
  pen.fill_rect(top.x - reach, top.y, 2.0 * reach, bottom.y - top.y)

  disc(pen, lens, top, radius)
  fill(pen, "#a9753f")
  stroke(pen, "#cf9f63", 1.5)
  paint_grain(pen, lens, radius)
}

// The grain turns with the board, which shows which way the pyramid is facing.
fn paint_grain(pen: Pen, lens: Lens, radius: F64) {
  for line in -17..=17 {
    is_seam = line % 5 == 0
    y = radius * (F64(line) + 0.3 * F64(line * line).sin()) / 18.0
    x = (radius * radius - y * y).sqrt()
    path(pen, [lens.project(floor + Vector { x: -x, y }), lens.project(floor + Vector { x, y })])
    stroke(pen, "rgb(80 45 15 / {if is_seam { 0.45 } else { 0.13 }})", 1.2)
  }
}

fn paint_tray(pen: Pen, lens: Lens) {
  trace_ground(pen, lens, 0, 0.64)
  fill(pen, "#33406f")
  stroke(pen, "#4d5c94", 2.0)
  for point in lens.stand.positions.filter(point => lens.stand.layer_of(point) == 0) {
    disc(pen, lens, lens.project(space.locate(lens.stand, point) + floor), 0.38)
    fill(pen, "#27315a")
    stroke(pen, "#44528a", 1.0)
  }
}

fn paint_shelf(pen: Pen, lens: Lens, layer: Int) {
  trace_ground(pen, lens, layer, 0.58)
  fill(pen, "rgb(205 235 225 / {0.1 * lens.camera.spread})")
  stroke(pen, "rgb(205 235 225 / {0.35 * lens.camera.spread})", 1.0)
}

// Traces the ground under a layer, with a margin and round corners.
fn trace_ground(pen: Pen, lens: Lens, layer: Int, margin: F64) {
  corners = lens.stand.corners(layer)
  var dots = List<Dot>()
  for side, corner in corners {
    center = space.locate(lens.stand, corner) + floor
    for step in 0..=16 {
      // The first side runs east, so the first corner ends by facing south.
      turns = (F64(side - 1) + F64(step) / 16.0) / F64(corners.size) - 0.25
      dots.push(lens.project(center + compass(turns) * margin, layer: layer))
    }
  }

  path(pen, dots)
  pen.close_path()
}
