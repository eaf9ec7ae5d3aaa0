// Paints the pyramid and all that's in it, from back to front.
import browser
import ../rules/lattice { Point }
import ./arrow { Arrow }
import ./blossom
import ./bunch { Bunch, Part }
import ./furniture
import ./labels { Label }
import ./lens { Dot, Lens }
import ./marks { Mark }
import ./sketch { Pen, circle, fill, path, stroke }

// All that a picture depends on, so that it's only painted again when this changes. `outline` is
// the see-through cluster that shows where the one in `hand` would land. Its dashes are marks.
pub data Scene {
  lens: Lens,
  gaps: List<Point>,
  placed: List<Bunch>,
  outline: Bunch?,
  hand: Bunch?,
  arrows: List<Arrow>,  // In the order that they're painted. The pointer goes by these too.
  marks: List<(Mark, Point)>,
  labels: List<Label>,
  cheered: F64,
}

type Figure = gap(Dot) | string(Dot, Dot) | placed(Int, Part) | outline(Part)

pub fn paint(pen: Pen, scene: Scene) {
  furniture.paint(pen, scene.lens)

  // These come before the oranges, so that a cluster in flight passes in front of them.
  for label in scene.labels { labels.paint(pen, label, scene.lens.camera.spread) }
  for (_, figure) in figures(scene).sorted_by(((nearness, _)) => nearness) {
    paint_figure(pen, scene, figure)
  }

  for arrow in scene.arrows { arrow.paint(pen) }
  for (mark, point) in scene.marks {
    marks.paint(pen, mark, scene.lens.see(point), scene.lens.radius())
  }

  if scene.hand is some(hand) { paint_hanging(pen, hand, scene.lens) }
  blossom.paint(pen, scene.lens, scene.cheered)
}

fn paint_hanging(pen: Pen, hand: Bunch, lens: Lens) {
  knot = hand.dots[hand.dots.size / 2]
  path(pen, [Dot { x: knot.x, y: 0.0 }, knot])
  stroke(pen, "#cdb583", 1.5)
  hand.paint(pen, lens.camera)
}

fn figures(scene: Scene) -> List<(F64, Figure)> {
  var found = gap_figures(scene.lens, scene.gaps)
  for index, placed in scene.placed {
    for part in placed.parts() { found.push((placed.nearness(part), :placed(index, part))) }
  }

  if scene.outline is some(outline) {
    for part in outline.parts() { found.push((outline.nearness(part), :outline(part))) }
  }

  found
}

// A string joins each gap to its neighbors in the same layer, which makes the layers easy to see.
fn gap_figures(lens: Lens, gaps: [Point]) -> List<(F64, Figure)> {
  dots = gaps.map(gap => lens.see(gap))
  var found = dots.map(dot => (dot.nearness, Figure.gap(dot)))
  for i, gap in gaps {
    for j, other in gaps[..i] {
      if lens.stand.layer_of(gap) != lens.stand.layer_of(other) { continue }
      if gap.squared_distance(other) != lattice.touching { continue }
      found.push((min(dots[i].nearness, dots[j].nearness) - 0.01, :string(dots[i], dots[j])))
    }
  }

  found
}

fn paint_figure(pen: Pen, scene: Scene, figure: Figure) {
  match figure {
    :gap(dot) => paint_gap(pen, dot, scene.lens)
    :string(from, to) => {
      path(pen, [from, to])
      stroke(pen, "rgb(250 245 225 / 0.3)", 1.0)
    }
    :placed(index, part) => scene.placed[index].paint_part(pen, part, scene.lens.camera)
    :outline(part) => {
      outline = scene.outline else return
      pen.global_alpha = 0.78
      outline.paint_part(pen, part, scene.lens.camera)
      pen.global_alpha = 1.0
    }
  }
}

// A gap is a bubble round a dot. The bubbles are fainter where more of them overlap.
fn paint_gap(pen: Pen, dot: Dot, lens: Lens) {
  radius = lens.radius()
  opacity = 0.5 / F64(lens.stand.layers) + 0.1 * lens.camera.spread
  glass =
    pen.create_radial_gradient(dot.x, dot.y + 0.1 * radius, 0.6 * radius, dot.x, dot.y, radius)
  glass.add_color_stop(0, "rgb(225 245 235 / 0)")
  glass.add_color_stop(1, "rgb(225 245 235 / {opacity})")
  circle(pen, dot, radius)
  pen.fill_style = glass
  pen.fill()
  circle(pen, dot, max(2.5, 0.11 * radius))
  fill(pen, "rgb(250 245 225 / 0.9)")
}
