// A finished pyramid, which is the only thing that can give a hint.
import ./stack { Placement, Stack }

pub type Solution { pub readonly finished: Stack }
  claim @finished.is_finished()

// Puts these clusters on the stack by its own rules, so a search that's wrong can't make a
// Solution.
pub fn Solution.complete(start: Stack, placements: [Placement]) -> Solution? {
  claim if result is some(solution) {
    solution.contains(start) and solution.finished.finishes(start)
  }

  var finished = copy start
  for placement in placements {
    invariant every cluster, oranges in start.placed { finished.placed.get(cluster) == oranges }

    if not finished.place(placement) { return none }
  }

  if finished.is_finished() { Solution { finished } } else { none }
}

// Whether this solves the stack's puzzle with each placed cluster where it is now.
pub fn Solution.contains(self, partial: Stack) -> Bool {
  // The player never has to move an orange to get to a solution that contains their stack.
  claim if result {
    every cluster, oranges in partial.placed {
      every orange in oranges {
        @finished.placed.get(cluster) is some(solved) and solved.has(orange)
      }
    }
  }

  claim if @finished.finishes(partial) { result }

  partial.pyramid == @finished.pyramid
    and partial.crate == @finished.crate
    and partial.placed.all((cluster, oranges) => {
      @finished.placed.get(cluster) is some(solved) and oranges.all(orange => solved.has(orange))
    })
}

// Whether this is a move that the stack has room for, on the way to this solution.
pub spec fn Solution.recommends(self, partial: Stack, move: Placement) -> Bool {
  @contains(partial)
    and partial.has_room_for(move)
    and @finished.placed.get(move.cluster) == move.oranges
}

// Where this solution has a cluster that's still in the crate.
pub fn Solution.hint(self, partial: Stack, cluster: Int) -> Placement? {
  claim (result is not none) == (@contains(partial) and partial.is_in_crate(cluster))
  claim if result is some(hint) {
    hint.cluster == cluster and @finished.placed.get(cluster) == hint.oranges
  }

  claim if result is some(hint) { @recommends(partial, hint) }

  if not @contains(partial) or not partial.is_in_crate(cluster) { return none }
  Placement { cluster, oranges: try @finished.placed.get(cluster) }
}

// The cluster that a grocer would put in next, building from the bottom.
pub fn Solution.lowest_in_crate(self, partial: Stack) -> Int? {
  left = @finished.placed.keys().filter(cluster => partial.is_in_crate(cluster))
  left.min_by(cluster => {
    oranges = @finished.placed.get(cluster) else panic("that's one of its keys")
    oranges.map(orange => @finished.pyramid.layer_of(orange)).sorted().reversed()
  })
}

// A hint never misleads. The stack accepts it, and can still be finished afterward.
pub proof fn a_hint_can_be_followed(solution: Solution, before: Stack, cluster: Int) {
  claim if solution.hint(before, cluster) is some(hint) {
    after_placing(before, hint) is some(after) and solution.contains(after)
  }
}

fn after_placing(before: Stack, placement: Placement) -> Stack? {
  var after = copy before
  if after.place(placement) { after } else { none }
}
