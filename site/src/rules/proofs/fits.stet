part of fits

// Why no spot is missed, though just one of the angles that look alike is tried.

// Whether the cluster fills just these positions, in any order, when its first peg is at `origin`.
spec fn fills(form: Shape, angle: Angle, origin: Point, oranges: [Point]) -> Bool {
  opaque

  (every peg in form.pegs {
    any orange in oranges { origin.to(orange) == angle.way_to(peg) }
  })
    and every orange in oranges {
      any peg in form.pegs { origin.to(orange) == angle.way_to(peg) }
    }
}

spec fn can_fill(form: Shape, angle: Angle, oranges: [Point]) -> Bool {
  any origin in oranges { fills(form, angle, origin, oranges) }
}

spec fn fills_as_much(form: Shape, kept: Angle, angle: Angle) -> Bool {
  every oranges: Spot {
    if can_fill(form, angle, oranges) { can_fill(form, kept, oranges) }
  }
}

// Whether these are among those, once they've been moved by the way from `from` to `to`.
spec fn moves_into(these: [Point], from: Point, those: [Point], to: Point) -> Bool {
  opaque

  every this in these {
    any that in those { from.to(this) == to.to(that) }
  }
}

proof fn fills_by_moving(
  form: Shape,
  angle: Angle,
  these: [Point],
  from: Point,
  those: [Point],
  to: Point,
) {
  require fills(form, angle, from, these)
  require moves_into(these, from, those, to), moves_into(those, to, these, from)
  claim fills(form, angle, to, those)
}

proof fn moves_if_both_fill(
  form: Shape,
  angle: Angle,
  these: [Point],
  from: Point,
  those: [Point],
  to: Point,
) {
  require fills(form, angle, from, these), fills(form, angle, to, those)
  claim moves_into(these, from, those, to)
}

proof fn look_alike(form: Shape, kept: Angle, angle: Angle, look: [Point]) {
  require can_fill(form, kept, look), can_fill(form, angle, look)
  claim fills_as_much(form, kept, angle)

  prove every oranges: Spot {
    if can_fill(form, angle, oranges) { can_fill(form, kept, oranges) }
  } by {
    fills_too(form, kept, angle, look, oranges)
  }
}

proof fn fills_too(form: Shape, kept: Angle, angle: Angle, look: [Point], oranges: [Point]) {
  require can_fill(form, kept, look), can_fill(form, angle, look), can_fill(form, angle, oranges)
  claim can_fill(form, kept, oranges)

  // The oranges are the footprint moved, so the kept angle fills them when it's moved as far.
  kept_from = look.first_where(origin => fills(form, kept, origin, look)) else return
  angle_from = look.first_where(origin => fills(form, angle, origin, look)) else return
  angle_to = oranges.first_where(origin => fills(form, angle, origin, oranges)) else return
  moves_if_both_fill(form, angle, look, angle_from, oranges, angle_to)
  moves_if_both_fill(form, angle, oranges, angle_to, look, angle_from)
  kept_to =
    oranges.first_where(orange => angle_from.to(kept_from) == angle_to.to(orange)) else return
  fills_by_moving(form, kept, look, kept_from, oranges, kept_to)
}

proof fn fills_in_order(form: Shape, angle: Angle, oranges: [Point]) {
  require angle.is_angle_of(form, oranges)
  claim fills(form, angle, oranges[0], oranges) and can_fill(form, angle, oranges)
}

proof fn fills_one_spot(form: Shape, angle: Angle, origin: Point, these: [Point], those: [Point]) {
  require fills(form, angle, origin, these), fills(form, angle, origin, those)
  claim are_same_oranges(these, those)
}

proof fn some_angle_fills(form: Shape, oranges: [Point]) {
  require form.is_kept_by(oranges)
  claim any angle in Angle.all(form.grid) { can_fill(form, angle, oranges) }

  tumbles_reach_every_angle(form, oranges)
}

proof fn fills_when_sorted(
  form: Shape,
  angle: Angle,
  laid: [Point],
  sorted: [Point],
  look: [Point],
) {
  require laid.size > 0,
    fills(form, angle, laid[0], laid),
    is_permutation(sorted, laid),
    look.size == sorted.size
  require every i in 0..look.size { look[i].offset() == sorted[0].to(sorted[i]) }
  claim can_fill(form, angle, look)

  at = sorted.find(laid[0]) else return
  fills_by_moving(form, angle, laid, laid[0], look, look[at])
}

// Whether each peg is over a gap, when the first is at `origin`.
spec fn is_clear(form: Shape, angle: Angle, origin: Point, gaps: Set<Point>) -> Bool {
  every peg in form.pegs {
    any gap in gaps { origin.to(gap) == angle.way_to(peg) }
  }
}

proof fn finds_spot(form: Shape, angle: Angle, gaps: Set<Point>, spots: [Spot], oranges: [Point]) {
  require every spot in spots { angle.is_angle_of(form, spot) }
  require every origin in gaps {
    not is_clear(form, angle, origin, gaps) or any spot in spots { spot.first() == origin }
  }

  require can_fill(form, angle, oranges), every orange in oranges { gaps.has(orange) }
  claim any spot in spots { are_same_oranges(spot, oranges) }

  origin = oranges.first_where(origin => fills(form, angle, origin, oranges)) else return
  is_clear_if_filled(form, angle, origin, gaps, oranges)
  spot = spots.first_where(spot => spot.first() == origin) else return
  fills_in_order(form, angle, spot)
  fills_one_spot(form, angle, origin, spot, oranges)
}

proof fn is_clear_if_filled(
  form: Shape,
  angle: Angle,
  origin: Point,
  gaps: Set<Point>,
  oranges: [Point],
) {
  require fills(form, angle, origin, oranges), every orange in oranges { gaps.has(orange) }
  claim is_clear(form, angle, origin, gaps)
}
