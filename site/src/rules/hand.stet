// A cluster that the player is holding. A hand only proposes a spot, and the stack decides.
import ./angle { Angle, Tumble }
import ./fits { Spot }
import ./lattice { Point }
import ./pyramid { Pyramid }
import ./shape { Shape }
import ./stack { Placement, Stack }

pub type Direction = forward | backward

// `spots` are where it fits at this angle, and `aim` is the index of the one that it's held over.
// An aim that was set by reaching for a gap is kept until the cluster is tumbled or slid.
pub type Hand {
  pub readonly cluster: Int,
  pub readonly form: Shape,
  pub readonly angle: Angle,
  pub readonly spots: List<Spot>,
  pub readonly aim: Int,
  pub readonly is_aim_set: Bool = false,
  gaps: Set<Point>,
}

// Holds a cluster as flat, as low and as far forward as it will fit. Leaning is left to the player.
pub fn Hand.pick_up(pile: Stack, cluster: Int) -> Hand {
  (form, gaps) = (pile.crate[cluster], Set.of(pile.gaps()))
  spots = fits.anywhere(form, gaps)
  flattest: read Spot? = spots.min_by(spot => {
    (lowest, highest) = layers_of(pile.pyramid, spot)
    (highest - lowest, lowest, spot.sum(orange => orange.dot(pile.pyramid.base.column)))
  })

  oranges = flattest
    else return Hand { cluster, form, angle: Angle(form.grid), spots: [], aim: 0, gaps }
  Hand.over(pile, Placement { cluster, oranges })
}

// Holds a cluster over a spot that the stack would accept.
pub fn Hand.over(pile: Stack, placement: Placement) -> Hand {
  claim result.placement() == placement

  (form, gaps) = (pile.crate[placement.cluster], Set.of(pile.gaps()))
  angle = fits.angle_at(form, placement.oranges) else panic("a rigid cluster is at some angle")
  spots = fits.at_angle(form, angle, gaps)
  aim = spots.find(placement.oranges) else panic("the spot is free")
  Hand { cluster: placement.cluster, form, angle, spots, aim, gaps }
}

pub fn layers_of(stand: Pyramid, spot: [Point]) -> (Int, Int) {
  layers = spot.map(orange => stand.layer_of(orange)).sorted()
  (layers[0], layers[layers.size - 1])
}

// This is none if there's no room at the hand's angle.
pub fn Hand.spot(self) -> Spot? { @spots.get(@aim) }

pub fn Hand.placement(self) -> Placement? { Placement { cluster: @cluster, oranges: try @spot() } }

// The angles that have room, counting those that look alike as one.
pub fn Hand.fitting_angles(self) -> List<Angle> {
  fits.distinct_angles(@form).filter(angle => not fits.at_angle(@form, angle, @gaps).is_empty())
}

pub fn Hand.tumble(edit self, tumble: Tumble) { @hold_at(@angle.tumbled(tumble)) }

pub fn Hand.find_fit(edit self, direction: Direction) { @hold_at(@next_fit(direction) else return) }

// The next angle that has room, unless no other has.
pub fn Hand.next_fit(self, direction: Direction) -> Angle? {
  angles = if direction == :forward { @angles_from_here() } else { @angles_from_here().reversed() }
  others = angles.filter(angle => fits.footprint(@form, angle) != fits.footprint(@form, @angle))
  others.first_where(angle => not fits.at_angle(@form, angle, @gaps).is_empty())
}

pub fn Hand.slide(edit self, direction: Direction) {
  @free_aim()
  if @spots.is_empty() { return }
  @aim = (@aim + (if direction == :forward { 1 } else { -1 })).floor_mod(@spots.size)
}

pub fn Hand.hover_over(edit self, index: Int) {
  require 0 <= index < @spots.size
  proved require not @is_aim_set
  claim @aim == index

  @aim = index
}

pub fn Hand.free_aim(edit self) { @is_aim_set = false }

// Moves to a spot that fills this gap, and tumbles only if it has to. Returns false if it can't.
pub fn Hand.reach_for(edit self, gap: Point) -> Bool {
  claim if result { @is_aim_set } else { identical(self, old self) }

  for angle in [@angle] + @angles_from_here() {
    spots = fits.at_angle(@form, angle, @gaps)
    aim = nearest(spots, @spot(), spot => spot.has(gap)) else continue
    self = Hand { ..self, angle, spots, aim, is_aim_set: true }
    return true
  }

  false
}

// The cluster stays as near as it can to where it was.
fn Hand.hold_at(edit self, take angle: Angle) {
  spots = fits.at_angle(@form, angle, @gaps)
  aim = nearest(spots, @spot(), _ => true) else 0
  self = Hand { ..self, angle, spots, aim, is_aim_set: false }
}

// Each distinct angle, going round from the one that looks like the hand's.
fn Hand.angles_from_here(self) -> List<Angle> {
  angles = fits.distinct_angles(@form)
  look = fits.footprint(@form, @angle)
  here = angles.find_where(angle => fits.footprint(@form, angle) == look)
    else panic("every angle is listed")
  angles[here..] + angles[..here]
}

fn nearest(spots: [Spot], before: Spot?, is_wanted: fn(Spot) -> Bool) -> Int? {
  wanted = List.filled_by(spots.size, index => index).filter(index => is_wanted(spots[index]))
  from = before else return wanted.first()
  wanted.min_by(index => spots[index].sum(a => from.sum(b => a.squared_distance(b))))
}
