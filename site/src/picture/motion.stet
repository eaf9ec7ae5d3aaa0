// What's moving on the canvas. It works that out by comparing each frame's game with the last
// one's, so the game never waits for an animation.
import ../rules/hand { Hand }
import ../rules/lattice { Point }
import ../rules/stack { Stack }
import ./attitude { Attitude }

const flight_seconds = 0.45
const cheer_seconds = 3.2

// What there is to show, apart from where it's seen from. `named` are the clusters to lift.
pub data Setting {
  pile: Stack,
  holding: Hand?,
  is_hint: Bool,
  unreachable: List<Point>,
  named: List<Int> = [],
}

// A cluster on its way into the pyramid from the hand, out of it to the hand, or out of the crate.
pub type Flight = landing(Hand) | rising(List<Point>) | fetching

// `flown` and `cheered` go from 0 to 1.
pub data Motion {
  setting: Setting,
  attitude: Attitude? = none,
  flight: Flight? = none,
  flown: F64 = 1.0,
  cheered: F64 = 1.0,
}

// The share of the way that's left to go in this time, for something that slows as it arrives.
pub fn easing(seconds: F64) -> F64 { 1.0 - (-11.0 * seconds).exp() }

// Starts slowly and ends slowly, as `share` goes from 0 to 1.
pub fn smooth(share: F64) -> F64 { share * share * (3.0 - 2.0 * share) }

pub fn Motion.advance(edit self, now: Setting, seconds: F64) {
  if now.pile.pyramid != @setting.pile.pyramid { self = Motion { setting: now } }
  if flight_between(@setting, now) is some(flight) {
    @flight = flight
    @flown = 0.0
    @attitude = none
  }

  if now.pile.is_finished() and not @setting.pile.is_finished() { @cheered = 0.0 }
  @setting = now
  @flown = min(@flown + seconds / flight_seconds, 1.0)
  @cheered = min(@cheered + seconds / cheer_seconds, 1.0)

  goal = now.holding.map(held => Attitude(now.pile.pyramid.base, held.angle))
  @attitude = match (@attitude, goal) {
    (some(current), some(wanted)) => current.toward(wanted, easing(seconds))
    else => goal
  }
}

fn flight_between(before: Setting, now: Setting) -> Flight? {
  if now.holding?.cluster == before.holding?.cluster { return none }
  if now.holding is some(held) {
    oranges = before.pile.placed.get(held.cluster) else return :fetching
    return if held.spot() == oranges { :rising(oranges) } else { :fetching }
  }

  lowered = try before.holding
  if now.pile.placed.get(lowered.cluster) == try lowered.spot() { :landing(lowered) } else { none }
}
