// Works out what the player means by pointing at the canvas.
import ../rules/hand { Hand }
import ../rules/lattice { Point }
import ../rules/stack { Stack }
import ./lens { Dot, Lens }

pub type Target = outline | arrow(Int) | arrow_in_outline(Int) | cluster(Int) | gap(Point) | nothing

// Of the spots that are under the pointer, the one whose middle orange is nearest to it. Those that
// fill the gap it's on come first, so that a click there fills it.
pub fn spot_under(lens: Lens, pile: Stack, held: Hand, pointer: Dot) -> Int? {
  if not is_view_of(lens, pile) { return none }
  indexes = List.filled_by(held.spots.size, index => index)
  under = indexes.filter(index => is_over(lens, held.spots[index], pointer))
  gap = try gap_near(lens, pile, pointer)
  filling = under.filter(index => held.spots[index].has(gap))
  choices = if filling.is_empty() { under } else { filling }
  choices.min_by(index => middle(lens, held.spots[index]).distance(pointer))
}

// A mouse's click anywhere on the outline means it. A finger can't hover, and may mean another gap
// that the outline partly hides. `on_arrow` is the cluster whose arrow the pointer is on. That
// comes before anything else, but inside the outline it can't be lifted.
pub fn target(
  lens: Lens,
  pile: Stack,
  holding: Hand?,
  pointer: Dot,
  is_finger: Bool,
  on_arrow: Int? = none,
) -> Target {
  // Pointing inside the outline never lifts another cluster, and is never ignored.
  claim if is_view_of(lens, pile)
      and holding?.spot() is some(spot)
      and is_over(lens, spot, pointer) {
    match on_arrow {
      some(cluster) => result == :arrow_in_outline(cluster)
      none => result is :outline or (is_finger and result is :gap(_))
    }
  }

  // Pointing at an arrow never lowers or aims a cluster, or lifts any but the one that it marks.
  claim if on_arrow is not none { result is not (:outline | :gap(_) | :cluster(_)) }
  claim if result is :arrow(cluster) | :arrow_in_outline(cluster) { on_arrow == cluster }

  // Outside the outline it does lift that one, whichever orange or gap is there.
  claim if is_view_of(lens, pile) and on_arrow is some(cluster) {
    result == :arrow(cluster) or (holding?.spot() is some(spot) and is_over(lens, spot, pointer))
  }

  if not is_view_of(lens, pile) { return :nothing }
  beneath = target_without_outline(lens, pile, holding is not none, pointer)
  if holding?.spot() is some(outline) and is_over(lens, outline, pointer) {
    if on_arrow is some(cluster) { return :arrow_in_outline(cluster) }
    means_other_gap = is_finger and beneath is :gap(point) and not outline.has(point)
    return if means_other_gap { beneath } else { :outline }
  }

  if on_arrow is some(cluster) { :arrow(cluster) } else { beneath }
}

fn target_without_outline(lens: Lens, pile: Stack, is_holding: Bool, pointer: Dot) -> Target {
  gap = if is_holding { gap_near(lens, pile, pointer) } else { none }
  match (gap, front_orange(lens, pile, pointer)) {
    (some(point), some((_, orange))) if lens.see(point).nearness > orange.nearness => :gap(point)
    (_, some((cluster, _))) => :cluster(cluster)
    (some(point), none) => :gap(point)
    (none, none) => :nothing
  }
}

// When a display is opened, the last one stays on the canvas until the next frame.
fn is_view_of(lens: Lens, pile: Stack) -> Bool { lens.stand == pile.pyramid }

fn is_over(lens: Lens, spot: [Point], pointer: Dot) -> Bool {
  spot.any(orange => lens.see(orange).distance(pointer) <= lens.scale / 2.0)
}

fn middle(lens: Lens, spot: [Point]) -> Dot { lens.see(spot[spot.size / 2]) }

fn gap_near(lens: Lens, pile: Stack, pointer: Dot) -> Point? {
  near = pile.gaps().filter(gap => lens.see(gap).distance(pointer) <= lens.scale / 2.0)
  near.min_by(gap => lens.see(gap).distance(pointer))
}

fn front_orange(lens: Lens, pile: Stack, pointer: Dot) -> (Int, Dot)? {
  var under = List<(Int, Dot)>()
  for cluster, oranges in pile.placed {
    for dot in oranges.map(orange => lens.see(orange)) {
      if dot.distance(pointer) <= lens.radius() { under.push((cluster, dot)) }
    }
  }

  under.max_by(((_, dot)) => dot.nearness)
}
