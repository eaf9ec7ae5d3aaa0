import ./display { Display }

type Move =
  | tumble(Tumble)
  | find_fit(Direction)
  | slide(Direction)
  | reach_for(u8)
  | lower_and_pick_up(u8)

test "wherever a hand is moved, the stack accepts its spot" (shown: Display, moves: List<Move>) {
  var pile = shown.empty_stack()
  var holding = Hand.pick_up(pile, 0)
  for move in moves {
    match move {
      :tumble(tumble) => holding.tumble(tumble)
      :find_fit(direction) => {
        holding.find_fit(direction)
        expect (holding.spot() is none) == holding.fitting_angles().is_empty()
      }
      :slide(direction) => holding.slide(direction)
      :reach_for(index) => {
        gap = pile.gaps()[Int(index) % pile.gaps().size]
        can_reach = fits.anywhere(holding.form, holding.gaps).any(spot => spot.has(gap))
        expect holding.reach_for(gap) == can_reach
        if can_reach { expect holding.spot()?.has(gap) == true }
      }
      :lower_and_pick_up(index) => {
        if holding.placement() is some(placement) { expect pile.place(placement) }
        if pile.is_finished() { return }
        holding = Hand.pick_up(pile, pile.in_crate()[Int(index) % pile.in_crate().size])
      }
    }

    if holding.placement() is some(placement) {
      expect pile.accepts(placement)
      expect holding.angle.lay(holding.form.pegs, placement.oranges[0]) == placement.oranges
    }
  }
}

test "finding fits and sliding visit every spot, in either direction" {
  pile = Display.window.empty_stack()
  direction = each(Direction.forward, Direction.backward)
  var holding = Hand.pick_up(pile, each(0..7)), visited = List<Spot>()
  for _ in holding.fitting_angles() {
    for _ in 0..holding.spots.size {
      visited.push((holding.spot() else panic("this angle has room")).sorted())
      holding.slide(direction)
    }

    holding.find_fit(direction)
  }

  expect visited.sorted()
    == fits.anywhere(holding.form, holding.gaps).map(spot => spot.sorted()).sorted()
}

test "a cluster is picked up flat if its grid is that of the layers, and otherwise it leans" {
  pile = Display.basket.empty_stack()
  (cluster, layers) = each((0, (0, 0)), (1, (0, 0)), (2, (0, 1)), (3, (0, 1)))
  expect Hand.pick_up(pile, cluster).spot().map(spot => layers_of(pile.pyramid, spot)) == layers
}

test "a cluster that fits nowhere can still be held and tumbled" {
  var holding = Hand.pick_up(Stack(Pyramid(:square, 3), [:row_5]), 0)
  holding.tumble(:tilt)
  holding.find_fit(:forward)
  holding.slide(:backward)
  expect holding.placement() is none and not holding.reach_for(Point {})
}
