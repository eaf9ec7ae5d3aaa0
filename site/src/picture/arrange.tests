import random
import ../rules/dead_ends { DeadEnd }
import ../rules/display { Display }
import ../rules/search { Search }
import ../rules/stack { Stack }
import ./lens { Camera }
import ./variety { indexes_of }

fn setting_of(pile: Stack, holding: Hand?) -> Setting {
  Setting { pile, holding, is_hint: false, unreachable: [] }
}

// Whether two bunches differ only in their size and their place on the canvas.
fn look_alike(a: Bunch?, b: Bunch?) -> Bool {
  (some(first), some(second)) = (a, b) else return false
  for i, dot in first.dots {
    here = (dot - first.dots[0]) / first.scale
    there = (second.dots[i] - second.dots[0]) / second.scale
    if here.distance(there) > 0.01 { return false }
  }

  true
}

test "a cluster tumbles until it looks like its outline, and keeps that look as it lands" (
  shown: Display,
) {
  var pile = shown.empty_stack()
  lens = Lens(pile.pyramid, Camera {}, 900.0, 560.0)
  var held = Hand.pick_up(pile, 2)
  var moment = Motion { setting: setting_of(pile, held) }
  moment.advance(setting_of(pile, held), 1.0)

  held.find_fit(:forward)
  moment.advance(setting_of(pile, held), 0.02)
  outline = scene_of(lens, moment).outline
  expect not look_alike(scene_of(lens, moment).hand, outline)
  moment.advance(setting_of(pile, held), 1.0)
  expect look_alike(scene_of(lens, moment).hand, outline)

  expect pile.place(held.placement() else panic("the pyramid is empty"))
  for _ in 0..4 {
    moment.advance(setting_of(pile, none), 0.1)
    falling = scene_of(lens, moment).placed[0]
    expect look_alike(falling, outline) and falling != outline
  }

  moment.advance(setting_of(pile, none), 0.1)
  expect scene_of(lens, moment).placed[0] == outline
}

test "in the exploded view, just the skewers between layers are drawn as parted" {
  stand = Display.counter.empty_stack().pyramid
  (spread, parted): (F64, List<Int>) = each((0.0, []), (1.0, [1]))
  bend: List<Point> = [Point(-2, 0, -2), Point(-2, -1, -1), Point(-1, -1, 0)]
  expect in_pyramid(Lens(stand, Camera { spread }, 900.0, 560.0), 1, bend).parted == parted
}

// An orange rests on the positions at the corners of one cell of the layer below.
fn is_under_an_orange(pile: Stack, gap: Point) -> Bool {
  base = pile.pyramid.base
  corners: List<Point> = [Point {}, base.row, base.column, base.row.plus(base.column)]
  corners[..if base == :square { 4 } else { 3 }].any(corner => {
    above = gap.minus(base.down).minus(corner)
    pile.placed.any((_, oranges) => oranges.has(above))
  })
}

// Whether a click on this gap would work, with any of the crate's clusters in hand.
fn can_be_reached(pile: Stack, gap: Point) -> Bool {
  pile.in_crate().any(cluster => {
    var held = Hand.pick_up(pile, cluster)
    held.reach_for(gap)
  })
}

fn marked_as(wanted: Mark, picture: Scene) -> List<Point> {
  picture.marks.filter(((mark, _)) => mark == wanted).map(((_, gap)) => gap)
}

test "all through a careless game on each display, just the right gaps are marked" {
  set_time_limit(2m)

  var pile = Display.all[each(0..7)].empty_stack(), rng = random.new(each(0..3))
  for cluster in pile.in_crate() {
    var held = Hand.pick_up(pile, cluster)
    _ = held.reach_for(rng.choice(pile.gaps()) else panic("there's a cluster left"))
    expect pile.place(held.placement() else continue)

    crossed = pile.gaps().filter(gap => not can_be_reached(pile, gap))
    buried = pile.gaps().filter(gap => is_under_an_orange(pile, gap))
    expect pile.buried_gaps() == buried
    setting = Setting { ..setting_of(pile, none), unreachable: Search(pile).unreachable_gaps() }
    for spread in [0.0, 1.0] {
      picture = scene_of(Lens(pile.pyramid, Camera { spread }, 900.0, 560.0), Motion { setting })
      expect marked_as(:unreachable, picture) == crossed
      expect marked_as(:buried, picture)
        == buried.filter(gap => spread == 1.0 and not crossed.has(gap))
    }
  }
}

test "at any angle, a pointer on an arrow is on the one for the nearest orange there" (
  turn: i8,
  tilt: u8,
  shift: (i8, i8),
  is_exploded: Bool,
  is_finger: Bool,
) {
  pile = DeadEnd.d.pile()
  named = indexes_of([:seville, :bergamot, :moro, :sudachi, :oroblanco, :tarocco])
  spread = if is_exploded { 1.0 } else { 0.0 }
  camera = Camera { yaw: F64(turn) / 40.0, pitch: 0.15 + 0.9 * F64(tilt) / 255.0, spread }
  lens = Lens(pile.pyramid, camera, 928.0, 613.0)
  arrows = scene_of(lens, Motion { setting: Setting { ..setting_of(pile, none), named } }).arrows
  oranges = DeadEnd.d.placements()
    .filter(move => named.has(move.cluster))
    .flat_map(move => { move.oranges.map(orange => (move.cluster, lens.see(orange))) })

  patch = 0.42 * lens.radius() + 0.5
  for (_, middle) in oranges {
    pointer = middle + Dot { x: F64(shift.0), y: F64(shift.1) } * (patch / 182.0)
    there = oranges.filter(((_, dot)) => (dot.x - pointer.x).hypot(dot.y - pointer.y) <= patch)
    (cluster, _) = there.max_by(((_, dot)) => dot.nearness) else panic("it's on one of them")
    expect arrow.under(arrows, pointer, is_finger)?.cluster == cluster
  }
}
