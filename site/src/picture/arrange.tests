import ../rules/display { Display }
import ../rules/stack { Stack }
import ./lens { Camera }

fn setting_of(pile: Stack, holding: Hand?) -> Setting {
  Setting { pile, holding, is_hint: false, unreachable: [] }
}

// Whether two bunches differ only in their size and their place on the canvas.
fn look_alike(a: Bunch?, b: Bunch?) -> Bool {
  (some(first), some(second)) = (a, b) else return false
  for i, dot in first.dots {
    here = (dot - first.dots[0]) / first.scale
    there = (second.dots[i] - second.dots[0]) / second.scale
    if here.distance(there) > 0.01 { return false }
  }

  true
}

test "a cluster tumbles until it looks like its ghost, and keeps that look as it lands" (
  shown: Display,
) {
  var pile = shown.empty_stack()
  lens = Lens(pile.pyramid, Camera {}, 900.0, 560.0)
  var held = Hand.pick_up(pile, 2)
  var moment = Motion { setting: setting_of(pile, held) }
  moment.advance(setting_of(pile, held), 1.0)

  held.find_fit(:forward)
  moment.advance(setting_of(pile, held), 0.02)
  ghost = scene_of(lens, moment).ghost
  expect not look_alike(scene_of(lens, moment).hand, ghost)
  moment.advance(setting_of(pile, held), 1.0)
  expect look_alike(scene_of(lens, moment).hand, ghost)

  expect pile.place(held.placement() else panic("the pyramid is empty"))
  for _ in 0..4 {
    moment.advance(setting_of(pile, none), 0.1)
    falling = scene_of(lens, moment).placed[0]
    expect look_alike(falling, ghost) and falling != ghost
  }

  moment.advance(setting_of(pile, none), 0.1)
  expect scene_of(lens, moment).placed[0] == ghost
}

test "in the exploded view, just the skewers between layers are drawn as parted" {
  stand = Display.counter.empty_stack().pyramid
  (spread, parted): (F64, List<Int>) = each((0.0, []), (1.0, [1]))
  bend: List<Point> = [Point(-2, 0, -2), Point(-2, -1, -1), Point(-1, -1, 0)]
  expect in_pyramid(Lens(stand, Camera { spread }, 900.0, 560.0), 1, bend).parted == parted
}
