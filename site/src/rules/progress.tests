import ./fits
import ./search { Search }

type Step = lower(cluster: u8, spot: u8) | lift(cluster: u8) | finish
type Steps = List<(Display, Step)> where it.size <= 12

fn after(step: Step, shown: Display, before: Stack) -> Stack {
  var pile = copy before
  match step {
    :lower(choice, spot) => {
      cluster = Int(choice) % pile.crate.size
      _ = pile.lift(cluster)
      spots = fits.anywhere(pile.crate[cluster], Set.of(pile.gaps()))
      if not spots.is_empty() {
        expect pile.place(Placement { cluster, oranges: spots[Int(spot) % spots.size] })
      }
    }
    :lift(choice) => _ = pile.lift(Int(choice) % pile.crate.size)
    :finish => return solve(shown)
  }

  pile
}

fn solve(shown: Display) -> Stack {
  var looking = Search(shown.empty_stack())
  looking.advance(10_000_000)
  :can_finish(found) = looking.verdict(true) else panic("there's no solution")
  found.finished
}

test "through JSON, each display gets its own stack back, and stays open once it's earned" (
  steps: Steps,
) {
  var saved = Progress {}, piles = Display.all.map(shown => shown.empty_stack()), finished = 0
  for (shown, step) in steps {
    piles[Int(shown)] = after(step, shown, piles[Int(shown)])
    if piles[Int(shown)].gaps().is_empty() { finished = max(finished, Int(shown) + 1) }
    saved.record(piles[Int(shown)])
    saved = json.decode<Progress>(json.encode(saved))
    for index, other in Display.all {
      expect saved.stack_of(other) == piles[index]
      expect saved.has_finished(other) == (index < finished)
      expect saved.is_open(other) == (index <= finished)
    }
  }
}
