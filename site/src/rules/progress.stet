// What's kept between visits.
import json { Json }
import ./display { Display }
import ./stack { Placement, Stack }

// `earned` is the largest display that the player has been given. `stacks` goes by a display's
// name.
pub data Progress {
  showing: Display = :counter,
  earned: Display = :counter,
  has_finished_all: Bool = false,
  stacks: Map<Text, List<Placement>> = Map(),
}

pub Progress is Json

pub fn Progress.is_open(self, shown: Display) -> Bool { Int(shown) <= Int(@earned) }

pub fn Progress.has_finished(self, shown: Display) -> Bool {
  @has_finished_all or Int(shown) < Int(@earned)
}

pub fn Progress.resume_at(self) -> Display {
  if @is_open(@showing) { @showing } else { @earned }
}

// Saved text may have been changed by hand, so it's put back through the stack's own rules.
pub fn Progress.stack_of(self, shown: Display) -> Stack {
  var pile = shown.empty_stack()
  for placement in @stacks.get(shown.name) else [] { _ = pile.place(placement) }
  pile
}

pub fn Progress.record(edit self, shown: Display, pile: Stack) {
  // A success brings the next display, and nothing else does. Nothing takes one away.
  claim if pile.is_finished() and shown.next() is some(larger) { @is_open(larger) }
  claim @earned == old @earned or (pile.is_finished() and shown.next() == @earned)
  claim Int(@earned) >= Int(old @earned)

  @showing = shown
  @stacks[shown.name] = pile.placed.map((cluster, oranges) => Placement { cluster, oranges })
  if not pile.is_finished() { return }
  match shown.next() {
    some(larger) => if not @is_open(larger) { @earned = larger }
    none => @has_finished_all = true
  }
}
