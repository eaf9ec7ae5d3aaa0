import ../rules/display { Display }
import ./lens { Camera }

test "pointing at the middle orange of any spot chooses it" (shown: Display) {
  pile = shown.empty_stack()
  lens = Lens(pile.pyramid, Camera { spread: each(0.0, 1.0) }, 900.0, 560.0)
  var held = Hand.pick_up(pile, 1)
  held.find_fit(:forward)
  for index, spot in held.spots {
    expect spot_under(lens, pile, held, middle(lens, spot)) == index
  }

  expect spot_under(lens, pile, held, Dot { x: 0.0, y: 0.0 }) is none
}

test "a finger on the middle of any gap means that gap, or the outline that's in it" (
  shown: Display,
) {
  pile = shown.empty_stack()
  lens = Lens(pile.pyramid, Camera {}, 390.0, 400.0)
  held = Hand.pick_up(pile, 0)
  for gap in pile.gaps() {
    expected: Target = if held.spot()?.has(gap) == true { :outline } else { :gap(gap) }
    expect target(lens, pile, held, lens.see(gap), true) == expected
    expect target(lens, pile, none, lens.see(gap), true) == :nothing
  }
}

test "hovering where a click would reach for a gap keeps the cluster on that gap" (
  shown: Display,
  choice: u8,
  turn: i8,
  shift: (i8, i8),
) {
  pile = shown.empty_stack()
  lens = Lens(pile.pyramid, Camera { yaw: F64(turn) / 40.0 }, 900.0, 560.0)
  off_middle = Dot { x: F64(shift.0), y: F64(shift.1) } * (lens.radius() / 200.0)
  var held = Hand.pick_up(pile, Int(choice) % pile.crate.size)
  for point in pile.gaps() {
    pointer = lens.see(point) + off_middle
    :gap(gap) = target(lens, pile, held, pointer, false) else continue
    if not held.reach_for(gap) { continue }
    expect spot_under(lens, pile, held, pointer) is some(index) and held.spots[index].has(gap)
  }
}

test "the pointer means nothing while the basket is still drawn, but the barrow has been opened" {
  lens = Lens(Display.basket.empty_stack().pyramid, Camera {}, 900.0, 560.0)
  (pile, pointer) = (Display.barrow.empty_stack(), Dot { x: 400.0, y: 300.0 })
  held = Hand.pick_up(pile, 0)
  expect spot_under(lens, pile, held, pointer) is none
  expect target(lens, pile, held, pointer, false) == :nothing
}

test "a picture of one display never points at anything in another" (
  drawn: Display,
  opened: Display,
  is_holding: Bool,
  is_finger: Bool,
) {
  if drawn == opened { return }
  lens = Lens(drawn.empty_stack().pyramid, Camera {}, 900.0, 560.0)
  var pile = opened.empty_stack()
  expect pile.place(Hand.pick_up(pile, 0).placement() else panic("the pyramid is empty"))
  held = Hand.pick_up(pile, 1)
  for pointer in lens.stand.positions.map(point => lens.see(point)) {
    expect target(lens, pile, if is_holding { held } else { none }, pointer, is_finger) == :nothing
    expect spot_under(lens, pile, held, pointer) is none
  }
}
