// Paints one orange. Its pores are slow to draw, so each variety is drawn once and then stamped.
import browser
import math { tau }
import ./lens { Dot }
import ./sketch { Pen, circle, fill }
import ./variety { Variety }
import ./wipes

// A stamp has an orange in its middle, and a margin for the shade that it casts on its neighbors.
const stamp_radius = 128.0
const margin = 32.0
const middle = Dot { x: stamp_radius, y: stamp_radius }
const pore_count = 900

// Seeds in a sunflower are this far round from each other, and it spreads pores evenly too.
const golden_angle = 2.399963

var stamps = Map<Variety, HTMLCanvasElement>()

pub fn paint(pen: Pen, kind: Variety, center: Dot, radius: F64) {
  if not @stamps.has(kind) { @stamps[kind] = new_stamp(kind) }
  stamp = @stamps.get(kind) else return
  reach = radius * (1.0 + margin / stamp_radius)
  pen.draw_image(stamp, center.x - reach, center.y - reach, 2.0 * reach, 2.0 * reach)
}

fn new_stamp(kind: Variety) -> HTMLCanvasElement {
  canvas = document.create_element("canvas")
  canvas.width = 2.0 * (stamp_radius + margin)
  canvas.height = canvas.width
  draw_stamp(canvas, kind)
  keep_drawn(canvas, kind)
  canvas
}

// A stamp isn't in the page, so it has to listen for its own wipes.
action keep_drawn(canvas: HTMLCanvasElement, kind: Variety) {
  overlap if running

  loop {
    _ = await canvas.next_contextrestored()
    draw_stamp(canvas, kind)
    wipes.note()
  }
}

fn draw_stamp(canvas: HTMLCanvasElement, kind: Variety) {
  pen = canvas.get_context("2d") else return
  pen.translate(margin, margin)
  paint_skin(pen, kind)
  pen.global_composite_operation = :source_atop
  paint_shine(pen)
  paint_pores(pen, kind)
  pen.global_composite_operation = :destination_over
  paint_shade(pen)
}

fn paint_shade(pen: Pen) {
  shade = pen.create_radial_gradient(130, 134, 110, 130, 134, 154)
  shade.add_color_stop(0, "rgb(25 8 0 / 0.55)")
  shade.add_color_stop(0.5, "rgb(25 8 0 / 0.17)")
  shade.add_color_stop(1, "rgb(25 8 0 / 0)")
  circle(pen, middle, stamp_radius + margin)
  pen.fill_style = shade
  pen.fill()
}

fn paint_skin(pen: Pen, kind: Variety) {
  skin = pen.create_radial_gradient(92, 80, 8, 106, 98, 170)
  skin.add_color_stop(0, kind.color(light: 10.0))
  skin.add_color_stop(0.42, kind.color())
  skin.add_color_stop(0.8, kind.color(light: -0.3 * kind.lightness))
  skin.add_color_stop(0.93, kind.color(light: -0.42 * kind.lightness))
  skin.add_color_stop(1, kind.color(light: -0.32 * kind.lightness))
  circle(pen, middle, stamp_radius - 1.0)
  pen.fill_style = skin
  pen.fill()
}

fn paint_shine(pen: Pen) {
  shine = pen.create_radial_gradient(86, 72, 0, 86, 72, 58)
  shine.add_color_stop(0, "rgb(255 252 235 / 0.6)")
  shine.add_color_stop(0.4, "rgb(255 252 235 / 0.24)")
  shine.add_color_stop(1, "rgb(255 252 235 / 0)")
  pen.fill_style = shine
  pen.fill()
}

// Each pore is a pit, which is dark on the side of the light and bright on the other.
fn paint_pores(pen: Pen, kind: Variety) {
  for pore in 0..pore_count {
    facing = (F64(pore) + 0.5) / F64(pore_count)
    around = (F64(pore) * golden_angle + 0.05 * F64(pore * pore).sin()) % tau
    outward = Dot { x: around.cos(), y: around.sin() }
    center = middle + outward * (stamp_radius * (1.0 - facing * facing).sqrt())
    size = 0.9 + 1.3 * facing + 0.4 * F64(pore * 7).sin()
    circle(pen, center + Dot { x: 1.0, y: 1.2 }, size)
    fill(pen, kind.color(light: 16.0, opacity: 0.22))
    circle(pen, center, size)
    fill(pen, kind.color(light: -14.0, opacity: 0.26))
  }
}
