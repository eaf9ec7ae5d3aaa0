// What's known about one stack. It says nothing of any other, so advice can't outlast a move.
import ./lattice { Point }
import ./search { Search, Verdict }
import ./solution { Solution }
import ./stack { Placement, Stack }

pub type Finding { about: Stack, verdict: Verdict, unreachable_gaps: List<Point> }
  claim @verdict.is_true_of(@about)
  claim are_crossed_rightly(@unreachable_gaps, @verdict, @about)

// At a dead end, the crosses are on just the gaps that nothing can reach. Elsewhere there are none.
pub spec fn are_crossed_rightly(gaps: [Point], verdict: Verdict, pile: Stack) -> Bool {
  every point: Point {
    gaps.has(point) == (verdict is :cannot_finish and pile.is_out_of_reach(point))
  }
}

// Where a search has got to.
pub fn Finding.so_far(looking: Search, is_out_of_time: Bool) -> Finding {
  claim identical(result.about, looking.start)
  claim identical(result.verdict, looking.verdict(is_out_of_time))

  verdict = looking.verdict(is_out_of_time)
  unreachable_gaps = if verdict is :cannot_finish { looking.unreachable_gaps() } else { [] }
  Finding { about: looking.start, verdict, unreachable_gaps }
}

// A solution that was found earlier saves a search, if it contains this stack too.
pub fn Finding.recalled(found: Solution, pile: Stack) -> Finding? {
  claim (result is not none) == found.contains(pile)

  if not found.contains(pile) { return none }
  Finding { about: pile, verdict: :can_finish(found), unreachable_gaps: [] }
}

// A stack that's known to be a dead end needs no search either.
pub fn Finding.of_dead_end(pile: Stack) -> Finding {
  proved require pile.is_dead_end()

  Finding {
    about: pile,
    verdict: :cannot_finish,
    unreachable_gaps: Search(pile).unreachable_gaps(),
  }
}

pub fn Finding.look_longer(edit self) {
  if @verdict is :unknown { @verdict = :checking }
}

// The verdict on this stack, and the gaps to cross in it.
pub fn Finding.on(self, pile: Stack) -> (Verdict, List<Point>) {
  claim result.0.is_true_of(pile) and are_crossed_rightly(result.1, result.0, pile)
  claim if pile == @about { identical(result.0, @verdict) } else { result.0 is :checking }

  if pile != @about { return (:checking, []) }
  prove every point: Point { pile.has_gap_at(point) == @about.has_gap_at(point) }
  prove every move: Placement { pile.has_room_for(move) == @about.has_room_for(move) }
  (@verdict, @unreachable_gaps)
}
