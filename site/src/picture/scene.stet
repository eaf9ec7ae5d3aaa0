// Paints the pyramid and all that's in it, from back to front.
import browser
import ../rules/lattice { Point }
import ./bunch { Bunch, Part }
import ./furniture
import ./lens { Dot, Lens }
import ./sketch { Pen, circle, fill, path, stroke }

// All that a picture depends on, so that it's only painted again when this changes. `ghost` shows
// where the cluster in `hand` would land.
pub data Scene {
  lens: Lens,
  gaps: List<Point>,
  placed: List<Bunch>,
  ghost: Bunch?,
  hand: Bunch?,
  is_hint: Bool = false,
  unreachable: List<Point> = [],
}

type Figure = gap(Dot) | string(Dot, Dot) | placed(Int, Part) | ghost(Part)

pub fn paint(pen: Pen, scene: Scene) {
  furniture.paint(pen, scene.lens)
  for (_, figure) in figures(scene).sorted_by(((nearness, _)) => nearness) {
    paint_figure(pen, scene, figure)
  }

  // The marks go over everything, so that they can be seen behind other oranges.
  for gap in scene.unreachable { paint_cross(pen, scene.lens.see(gap), scene.lens.radius()) }
  if scene.ghost is some(ghost) {
    paint_rings(pen, ghost.dots, scene.lens.radius(), scene.is_hint)
  }

  if scene.hand is some(hand) { hand.paint(pen, scene.lens.camera) }
}

fn figures(scene: Scene) -> List<(F64, Figure)> {
  var found = gap_figures(scene.lens, scene.gaps)
  for index, placed in scene.placed {
    for part in placed.parts() { found.push((placed.nearness(part), :placed(index, part))) }
  }

  if scene.ghost is some(ghost) {
    for part in ghost.parts() { found.push((ghost.nearness(part), :ghost(part))) }
  }

  found
}

// A string joins each gap to its neighbors in the same layer, which makes the layers easy to see.
fn gap_figures(lens: Lens, gaps: [Point]) -> List<(F64, Figure)> {
  dots = gaps.map(gap => lens.see(gap))
  var found = dots.map(dot => (dot.nearness, Figure.gap(dot)))
  for i, gap in gaps {
    for j, other in gaps[..i] {
      if lens.stand.layer_of(gap) != lens.stand.layer_of(other) { continue }
      if gap.squared_distance(other) != lattice.touching { continue }
      found.push((min(dots[i].nearness, dots[j].nearness) - 0.01, :string(dots[i], dots[j])))
    }
  }

  found
}

fn paint_figure(pen: Pen, scene: Scene, figure: Figure) {
  match figure {
    :gap(dot) => paint_gap(pen, dot, scene.lens.radius())
    :string(from, to) => {
      path(pen, [from, to])
      stroke(pen, "rgb(250 245 225 / 0.3)", 1.0)
    }
    :placed(index, part) => scene.placed[index].paint_part(pen, part, scene.lens.camera)
    :ghost(part) => {
      ghost = scene.ghost else return
      pen.global_alpha = 0.7
      ghost.paint_part(pen, part, scene.lens.camera)
      pen.global_alpha = 1.0
    }
  }
}

fn paint_gap(pen: Pen, dot: Dot, radius: F64) {
  glass =
    pen.create_radial_gradient(dot.x, dot.y + 0.1 * radius, 0.6 * radius, dot.x, dot.y, radius)
  glass.add_color_stop(0, "rgb(225 245 235 / 0.02)")
  glass.add_color_stop(1, "rgb(225 245 235 / 0.15)")
  circle(pen, dot, radius)
  pen.fill_style = glass
  pen.fill()
  circle(pen, dot, max(2.5, 0.11 * radius))
  fill(pen, "rgb(250 245 225 / 0.9)")
}

fn paint_cross(pen: Pen, dot: Dot, radius: F64) {
  reach = max(4.0, 0.2 * radius)
  for (color, width) in [("#2a0d0a", 0.95), ("#ff5f52", 0.55)] {
    for arm in [Dot { x: reach, y: reach }, Dot { x: reach, y: -reach }] {
      path(pen, [dot - arm, dot + arm])
      stroke(pen, color, width * reach)
    }
  }
}

fn paint_rings(pen: Pen, dots: [Dot], radius: F64, is_hint: Bool) {
  for dot in dots {
    circle(pen, dot, radius)
    if is_hint {
      stroke(pen, "#c8f59a", 3.5)
    } else {
      stroke(pen, "#fffaf0", 2.0, dashes: [5.0, 6.0])
    }
  }
}
