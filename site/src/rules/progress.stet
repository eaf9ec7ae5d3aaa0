// What's kept between visits.
import json { Json }
import ./display { Display }
import ./stack { Placement, Stack }

// `earned` is the largest display that the player has been given. `stacks` goes by a display's
// name.
pub data Progress {
  showing: Display = :counter,
  earned: Display = :counter,
  has_finished_all: Bool = false,
  stacks: Map<Text, List<Placement>> = Map(),
}

pub Progress is Json

pub fn Progress.is_open(self, shown: Display) -> Bool {
  @has_finished_all or Int(shown) <= Int(@earned)
}

// A new player has only the first display. `record` says just which ones each move adds to that.
claim every shown: Display { (Progress {}).is_open(shown) == (shown == :counter) }

pub fn Progress.has_finished(self, shown: Display) -> Bool {
  // A display that's marked as finished is never locked, and nor is the one after it.
  claim if result {
    @is_open(shown) and if shown.next() is some(larger) { @is_open(larger) }
  }

  @has_finished_all or Int(shown) < Int(@earned)
}

pub fn Progress.resume_at(self) -> Display {
  claim @is_open(result)

  if @is_open(@showing) { @showing } else { @earned }
}

// Saved text may have been changed by hand, so it's put back through the stack's own rules.
pub fn Progress.stack_of(self, shown: Display) -> Stack {
  replay(shown.empty_stack(), @stacks.get(shown.name) else [])
}

fn replay(empty: Stack, placements: [Placement]) -> Stack {
  proved require empty.placed.is_empty()
  claim result.pyramid == empty.pyramid and result.crate == empty.crate
  claim every saved: Stack {
    if saved.pyramid == empty.pyramid and saved.crate == empty.crate and lists(placements, saved) {
      result == saved
    }
  }

  var pile = copy empty
  for at, placement in placements {
    invariant every saved: Stack {
      if saved.pyramid == empty.pyramid
          and saved.crate == empty.crate
          and lists(placements, saved) {
        (every cluster, oranges in pile.placed { saved.placed.get(cluster) == oranges })
          and every done in placements[..at] { pile.placed.has(done.cluster) }
      }
    }

    _ = pile.place(placement)
  }

  pile
}

// Whether these are the stack's placed clusters, and no others.
spec fn lists(placements: [Placement], pile: Stack) -> Bool {
  (every placement in placements { pile.placed.get(placement.cluster) == placement.oranges })
    and every cluster, _ in pile.placed {
      any placement in placements { placement.cluster == cluster }
    }
}

// A stack tells which display it's of, so it can't be saved as another's, or finish another.
fn display_of(pile: Stack) -> Display {
  claim result.owns(pile)
  claim every other: Display { other == result or not other.owns(pile) }

  Display.all.first_where(shown => shown.owns(pile)) else panic("each stack is of some display")
}

pub fn Progress.record(edit self, pile: Stack) {
  claim @showing == display_of(pile)

  // A success brings the next display, and nothing else does. Nothing takes one away.
  claim every other: Display {
    @is_open(other)
      == ((old self).is_open(other) or (pile.is_finished() and Int(other) <= Int(@showing) + 1))
  }

  // These add how that's kept in the save, since is_open ignores `earned` once all are finished.
  claim @earned == old @earned or (pile.is_finished() and @showing.next() == @earned)
  claim Int(@earned) >= Int(old @earned)
  claim @has_finished_all
    == (old @has_finished_all or (pile.is_finished() and @showing == :orangery))

  // The stack comes back as it was, and every other display's is left alone.
  claim @stack_of(@showing) == pile
  claim every other: Display {
    other == @showing or @stack_of(other) == (old self).stack_of(other)
  }

  shown = display_of(pile)
  @showing = shown
  placements = pile.placed.map((cluster, oranges) => Placement { cluster, oranges })
  prove lists(placements, pile)
  @stacks[shown.name] = placements
  if not pile.is_finished() { return }
  match shown.next() {
    some(larger) => if not @is_open(larger) { @earned = larger }
    none => @has_finished_all = true
  }
}
