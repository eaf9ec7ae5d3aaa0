// Paints clusters: their oranges, and the skewers that show between them.
import browser
import math { tau }
import ../rules/shape { Shape }
import ./lens { Camera, Dot, orange_radius }
import ./peel
import ./sketch { Pen, fill, path, stroke }
import ./variety
import ./vector { Vector, compass }

// A cluster as it appears on a canvas. `scale` is an orange's width in pixels, and `parted` lists
// the skewers whose oranges the exploded view has separated.
pub data Bunch { cluster: Int, dots: List<Dot>, scale: F64, parted: List<Int> = [] }

// A bunch is painted a part at a time, since others may come between its parts.
pub type Part = orange(Int) | skewer(Int)

pub fn Bunch.parts(self) -> List<Part> {
  List.filled_by(@dots.size, i => Part.orange(i))
    + List.filled_by(@dots.size - 1, i => Part.skewer(i))
}

pub fn Bunch.nearness(self, part: Part) -> F64 {
  match part {
    :orange(i) => @dots[i].nearness
    :skewer(i) => (@dots[i].nearness + @dots[i + 1].nearness) / 2.0
  }
}

pub fn Bunch.paint_part(self, pen: Pen, part: Part, camera: Camera) {
  match part {
    :orange(i) => {
      peel.paint(pen, variety.of(@cluster), @dots[i], orange_radius * @scale)
      paint_calyx(pen, @dots[i], @scale, camera, @cluster * 5 + i)
    }
    :skewer(i) if @parted.has(i) => {
      inside = (@dots[i + 1] - @dots[i])
        * min(0.5, orange_radius * @scale / @dots[i].distance(@dots[i + 1]))
      path(pen, [@dots[i] + inside, @dots[i + 1] - inside])
      stroke(pen, variety.of(@cluster).color(light: 12.0), 2.5, dashes: [0.5, 6.0])
    }
    :skewer(i) => paint_skewer(pen, @dots[i], @dots[i + 1], @scale)
  }
}

pub fn Bunch.paint(self, pen: Pen, camera: Camera) {
  for part in @parts().sorted_by(part => @nearness(part)) { @paint_part(pen, part, camera) }
}

fn paint_skewer(pen: Pen, from: Dot, to: Dot, scale: F64) {
  inside = (to - from) * (orange_radius - 0.02)
  path(pen, [from + inside, to - inside])
  stroke(pen, "#6d4a23", 0.075 * scale)
  stroke(pen, "#e8cd94", 0.052 * scale)
}

// The green star where the stalk was. It goes round with the camera, so the orange seems to turn.
fn paint_calyx(pen: Pen, center: Dot, scale: F64, camera: Camera, seed: Int) {
  stalk = (compass(F64(seed) * 0.382) + Vector { z: 1.3 + F64(seed * 3).sin() }).unit()
  if camera.offset(stalk, 1.0).nearness < 0.15 { return }

  side = stalk.cross(Vector { z: 1.0 }).unit()
  star = List.filled_by(10, point => {
    (around, reach) = (tau * F64(point) / 10.0, if point % 2 == 0 { 0.13 } else { 0.06 })
    edge = stalk + (side * around.cos() + stalk.cross(side) * around.sin()) * reach
    center + camera.offset(edge.unit(), orange_radius * scale)
  })

  path(pen, star)
  pen.close_path()
  fill(pen, "#55752b")
  stroke(pen, "rgb(45 55 15 / 0.55)", 0.012 * scale)
}

// A shape's oranges, lying level with their middle at zero.
pub fn lying_flat(form: Shape) -> List<Vector> {
  across = compass(if form.grid == :square { 1.0 / 4.0 } else { 1.0 / 6.0 })
  vector.centered(form.pegs.map(peg => Vector { x: F64(peg.0) } + across * F64(peg.1)))
}

// The cluster seen from above, in the middle of a small canvas.
pub fn portrait(cluster: Int, form: Shape, width: F64, height: F64) -> Bunch {
  places = lying_flat(form)
  (xs, ys) = (places.map(place => place.x).sorted(), places.map(place => place.y).sorted())
  last = places.size - 1
  scale = min(width / 4.2, min(width / (xs[last] - xs[0] + 1.0), height / (ys[last] - ys[0] + 1.0)))
  (middle_x, middle_y) = ((xs[0] + xs[last]) / 2.0, (ys[0] + ys[last]) / 2.0)
  dots = places.map(place => Dot {
    x: width / 2.0 + (place.x - middle_x) * scale,
    y: height / 2.0 - (place.y - middle_y) * scale,
  })

  Bunch { cluster, dots, scale }
}
