// Short ways to trace the shapes that the pictures are made of.
import browser
import math { tau }
import ./lens { Dot }

pub type Pen = CanvasRenderingContext2D

// Wipes a canvas, and sizes it so that it's sharp on this screen and is drawn on in CSS pixels.
pub fn prepare(canvas: HTMLCanvasElement, width: F64, height: F64) -> Pen? {
  ratio = min(window.device_pixel_ratio, 2.0)
  across = (width * ratio).round().to_int_clamped(1, 8192)
  down = (height * ratio).round().to_int_clamped(1, 8192)
  if canvas.width != across { canvas.width = across }
  if canvas.height != down { canvas.height = down }

  pen = try canvas.get_context("2d")
  pen.reset_transform()
  pen.clear_rect(0, 0, across, down)
  pen.scale(ratio, ratio)
  pen.image_smoothing_quality = :high
  pen.line_cap = :round
  pen.line_join = :round
  pen
}

pub fn circle(pen: Pen, center: Dot, radius: F64) { oval(pen, center, radius, radius) }

pub fn oval(pen: Pen, center: Dot, across: F64, down: F64) {
  pen.begin_path()
  pen.ellipse(center.x, center.y, across, down, 0, 0, tau)
}

pub fn path(pen: Pen, dots: [Dot]) {
  pen.begin_path()
  for dot in dots { pen.line_to(dot.x, dot.y) }
}

pub fn fill(pen: Pen, color: Str) {
  pen.fill_style = color
  pen.fill()
}

pub fn stroke(pen: Pen, color: Str, width: F64, dashes: [F64] = []) {
  pen.stroke_style = color
  pen.line_width = width
  pen.set_line_dash(dashes)
  pen.stroke()
}
