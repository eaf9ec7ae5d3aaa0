// Says where each cluster appears on the canvas, at one moment of a motion.
import ../rules/hand { Hand }
import ../rules/lattice { Point }
import ./arrow { Arrow }
import ./attitude { Attitude }
import ./bunch { Bunch }
import ./labels { Area }
import ./lens { Dot, Lens }
import ./marks { Mark }
import ./motion { Motion, Setting, smooth }
import ./scene { Scene }

// `buttons` are the parts of the canvas that the page covers.
pub fn scene_of(lens: Lens, moment: Motion, buttons: [Area] = []) -> Scene {
  Setting { pile, holding, .. } = moment.setting
  aimed = holding?.spot() else []
  Scene {
    lens,
    gaps: pile.gaps().filter(gap => not aimed.has(gap)),
    placed: pile.placed.map((cluster, oranges) => landing(lens, moment, cluster, oranges)),
    outline: holding?.placement().map(spot => in_pyramid(lens, spot.cluster, spot.oranges)),
    hand: holding.map(held => rising(lens, moment, held)),
    arrows: arrows_of(lens, moment.setting),
    marks: marks_of(lens, moment.setting),
    labels: labels.place(lens, buttons + taken_by_hand(lens, holding)),
    cheered: moment.cheered,
  }
}

// Where the cluster in hand comes to rest. The labels don't dodge it while it moves.
fn taken_by_hand(lens: Lens, holding: Hand?) -> List<Area> {
  hanging = in_hand(lens, holding else return [], none)
  hanging.dots.map(dot => labels.around(dot, hanging.scale, hanging.scale))
}

// One for each orange of the named clusters, from back to front.
fn arrows_of(lens: Lens, setting: Setting) -> List<Arrow> {
  arrows = setting.named.flat_map(cluster => {
    oranges = setting.pile.placed.get(cluster) else panic("only a placed cluster is named")
    oranges.map(orange => Arrow { cluster, dot: lens.see(orange), radius: lens.radius() })
  })

  arrows.sorted_by(arrow => arrow.dot.nearness)
}

fn marks_of(lens: Lens, setting: Setting) -> List<(Mark, Point)> {
  buried = if lens.camera.spread > 0.5 { setting.pile.buried_gaps() } else { [] }
  aim: Mark = if setting.is_hint { :hinted } else { :aimed }
  buried.filter(gap => not setting.unreachable.has(gap)).map(gap => (Mark.buried, gap))
    + setting.unreachable.map(gap => (Mark.unreachable, gap))
    + (setting.holding?.spot() else []).map(gap => (aim, gap))
}

// A placed cluster, which may still be on its way down.
fn landing(lens: Lens, moment: Motion, cluster: Int, oranges: [Point]) -> Bunch {
  home = in_pyramid(lens, cluster, oranges)
  match moment.flight {
    some(:landing(held)) if held.cluster == cluster and held.spot() == oranges => {
      between(in_hand(lens, held, none), home, moment.flown)
    }
    else => home
  }
}

// The cluster in hand, which may still be on its way there.
fn rising(lens: Lens, moment: Motion, held: Hand) -> Bunch {
  hanging = in_hand(lens, held, moment.attitude)
  match moment.flight {
    some(:rising(oranges)) if held.spot() == oranges => {
      between(hanging, in_pyramid(lens, held.cluster, oranges), 1.0 - moment.flown)
    }
    some(:fetching) => {
      drop = Dot { x: 0.0, y: -0.4 * lens.height * (1.0 - moment.flown).powi(3) }
      Bunch { ..hanging, dots: hanging.dots.map(dot => dot + drop) }
    }
    else => hanging
  }
}

// A cluster is carried across first, and then let down.
fn between(hanging: Bunch, home: Bunch, share: F64) -> Bunch {
  if share >= 1.0 { return home }
  eased = smooth(share)
  lift = Dot { x: 0.0, y: -1.0, nearness: 0.1 } * (4.0 * home.scale * eased * (1.0 - eased))
  dots = List.filled_by(home.dots.size, i => {
    hanging.dots[i] * (1.0 - eased) + home.dots[i] * eased + lift
  })

  scale = hanging.scale * (1.0 - eased) + home.scale * eased
  Bunch { ..(if share > 0.0 { home } else { hanging }), dots, scale }
}

// A skewer can't stretch, so one between layers that have been drawn apart becomes a dotted line.
fn in_pyramid(lens: Lens, cluster: Int, oranges: [Point]) -> Bunch {
  layers = oranges.map(orange => lens.stand.layer_of(orange))
  skewers = List.filled_by(oranges.size - 1, i => i)
  parted = skewers.filter(i => lens.camera.spread > 0.0 and layers[i] != layers[i + 1])
  Bunch { cluster, dots: oranges.map(orange => lens.see(orange)), scale: lens.scale, parted }
}

// A held cluster hangs in the top left corner, which a pyramid leaves free.
fn in_hand(lens: Lens, held: Hand, tumbling: Attitude?) -> Bunch {
  facing = tumbling else Attitude(lens.stand.base, held.angle)
  places = bunch.lying_flat(held.form).map(place => facing.rotate(place))
  room = min(0.16 * lens.width, 0.2 * lens.height)
  reach = (places.map(place => place.length()).max() else 0.0) + 0.5
  scale = min(lens.scale, room / max(reach, 1.8))
  center = Dot { x: max(1.15 * room, 0.5 * lens.width - 3.4 * room), y: room + 12.0 }
  Bunch {
    cluster: held.cluster,
    dots: places.map(place => center + lens.camera.offset(place, scale)),
    scale,
  }
}
