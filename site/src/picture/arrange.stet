// Says where each cluster appears on the canvas.
import ../rules/hand { Hand }
import ../rules/lattice { Point }
import ../rules/stack { Stack }
import ./bunch { Bunch }
import ./lens { Dot, Lens }
import ./marks { Mark }
import ./scene { Scene }
import ./space
import ./vector { Vector }

// What there is to show, apart from where it's seen from.
pub data Setting { pile: Stack, holding: Hand?, is_hint: Bool, unreachable: List<Point> }

pub fn scene_of(lens: Lens, setting: Setting) -> Scene {
  Setting { pile, holding, .. } = setting
  aimed = holding?.spot() else []
  open_gaps = pile.gaps().filter(gap => not aimed.has(gap))
  buried = if lens.camera.spread > 0.5 { pile.buried_gaps() } else { [] }
  Scene {
    lens,
    gaps: open_gaps,
    marked: buried.filter(gap => not setting.unreachable.has(gap)).map(gap => (Mark.buried, gap))
      + setting.unreachable.map(gap => (Mark.unreachable, gap))
      + aimed.map(gap => (if setting.is_hint { Mark.hinted } else { Mark.aimed }, gap)),
    placed: pile.placed.map((cluster, oranges) => in_pyramid(lens, cluster, oranges)),
    ghost: holding?.placement().map(spot => in_pyramid(lens, spot.cluster, spot.oranges)),
    hand: holding.map(held => in_hand(lens, held)),
  }
}

// A skewer can't stretch, so one between layers that have been drawn apart is shown as a dotted
// line.
fn in_pyramid(lens: Lens, cluster: Int, oranges: [Point]) -> Bunch {
  layers = oranges.map(orange => lens.stand.layer_of(orange))
  parted = List
    .filled_by(oranges.size - 1, i => i)
    .filter(i => { lens.camera.spread > 0.01 and layers[i] != layers[i + 1] })
  Bunch { cluster, dots: oranges.map(orange => lens.see(orange)), scale: lens.scale, parted }
}

// A held cluster hangs in the top left corner, which a pyramid leaves free.
fn in_hand(lens: Lens, held: Hand) -> Bunch {
  steps = held.held.lay(held.form.pegs, Point {})
  places = vector.centered(steps.map(step => space.direction(lens.stand.base, step)))
  room = min(0.16 * lens.width, 0.21 * lens.height)
  reach = (places.map(place => place.length()).max() else 0.0) + 0.5
  scale = min(lens.scale, room / max(reach, 1.8))
  center = Dot { x: max(room + 6.0, 0.5 * lens.width - 3.4 * room), y: room + 12.0 }
  dots = places.map(place => center + lens.camera.offset(place, scale))

  Bunch { cluster: held.cluster, dots, scale }
}
