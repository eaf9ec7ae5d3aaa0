import math { tau }
import ../rules/display { Display }
import ../rules/hand { Hand }
import ./arrange
import ./lens { Camera, orange_radius }
import ./motion { Motion, Setting }
import ./scene { Scene }

// On a phone, Exploded view and the count of buried gaps take up this corner of the canvas.
fn buttons_of(lens: Lens) -> Area {
  Area { left: lens.width - 135.0, top: lens.height - 62.0, right: lens.width, bottom: lens.height }
}

fn picture_of(shown: Display, camera: Camera, width: F64, height: F64, cluster: Int) -> Scene {
  pile = shown.empty_stack()
  holding = Hand.pick_up(pile, cluster % pile.crate.size)
  lens = Lens(pile.pyramid, camera, width, height)
  moment = Motion { setting: Setting { pile, holding, is_hint: false, unreachable: [] } }
  arrange.scene_of(lens, moment, buttons: [buttons_of(lens)])
}

// These two measure for themselves, so that they don't share a slip with the code.
fn reach(area: Area, dot: Dot) -> F64 {
  across = max(0.0, max(area.left - dot.x, dot.x - area.right))
  across.hypot(max(0.0, max(area.top - dot.y, dot.y - area.bottom)))
}

fn are_apart(a: Area, b: Area) -> Bool {
  max(a.left, b.left) >= min(a.right, b.right) or max(a.top, b.top) >= min(a.bottom, b.bottom)
}

fn expect_clear_labels(picture: Scene) {
  lens = picture.lens
  for label in picture.labels {
    area = label.area
    expect 0.0 <= area.left and area.right <= lens.width
    expect 0.0 <= area.top and area.bottom <= lens.height
    expect are_apart(area, buttons_of(lens))
    expect picture.labels.all(other => other == label or are_apart(area, other.area))
    if picture.hand is some(hand) {
      expect hand.dots.all(dot => reach(area, dot) > orange_radius * hand.scale)
    }

    // The nearest position is in its own layer. It's close by, but isn't touched.
    nearest =
      lens.stand.positions.min_by(point => reach(area, lens.see(point))) else panic("it has some")
    expect lens.stand.layer_of(nearest) == label.layer
    expect lens.radius() < reach(area, lens.see(nearest)) < 1.5 * lens.scale
  }
}

test "on a phone, each raised layer has a clear label beside it, however the table is spun" {
  set_time_limit(3m)

  // These are the canvases of windows that are 390 by 800, 360 by 640 and 320 by 640, and on their
  // sides, 800 by 380, 667 by 375 and 568 by 320.
  (width, height) = each(
    (390.0, 371.0),
    (360.0, 272.0),
    (320.0, 272.0),
    (480.0, 380.0),
    (363.0, 375.0),
    (264.0, 320.0),
  )
  shown = Display.all[each(0..7)]
  for pitch in [0.15, 0.3, Camera {}.pitch, 0.75, 1.05] {
    for step in 0..72 {
      camera = Camera { yaw: tau * F64(step) / 72.0, pitch, spread: 1.0 }
      picture = picture_of(shown, camera, width, height, step)
      expect picture.labels.map(label => label.layer)
        == List.filled_by(shown.layers - 1, i => i + 1)
      expect_clear_labels(picture)
    }
  }
}

test "labels are clear on a canvas of any size, and also while the layers are moving apart" (
  shown: Display,
  size: (u8, u8),
  drag: (i8, i8),
  cluster: u8,
) {
  (width, height) = (320.0 + 6.0 * F64(size.0), 272.0 + 4.0 * F64(size.1))
  for spread in [0.2, 0.5, 0.8, 0.95, 1.0] {
    var camera = Camera { spread }
    camera.orbit(F64(drag.0) / 20.0, F64(drag.1) / 100.0)
    picture = picture_of(shown, camera, width, height, cluster)
    expect spread < 1.0 or picture.labels.size == shown.layers - 1
    expect_clear_labels(picture)
  }
}
