part of escape

// Why the first set that will do is the best way out.

spec fn has_same_clusters(set: [Int], other: [Int], among: [Int]) -> Bool {
  every cluster in among { set.has(cluster) == other.has(cluster) }
}

// Whether these are sets of the clusters, and every such set is there.
spec fn are_subsets(sets: [List<Int>], clusters: [Int]) -> Bool {
  (every set in sets {
    has_no_repeats(set) and every cluster in set { clusters.has(cluster) }
  })
    and every other: List<Int> {
      any set in sets { has_same_clusters(set, other, clusters) }
    }
}

// Whether these are the sets of unpinned clusters, in any order.
spec fn are_the_choices(pile: Stack, pins: [Int], sets: [List<Int>]) -> Bool {
  (every set in sets { has_no_repeats(set) and are_unpinned(pile, pins, set) })
    and every other: List<Int> {
      if are_unpinned(pile, pins, other) {
        any set in sets {
          every cluster: Int { set.has(cluster) == other.has(cluster) }
        }
      }
    }
}

spec fn are_in_order(pile: Stack, sets: [List<Int>]) -> Bool {
  every j in 0..sets.size {
    every i in 0..j { not loses_less(pile.crate, sets[j], sets[i]) }
  }
}

spec fn is_no_help(pile: Stack, lifted: [Int]) -> Bool {
  every finished: Stack { not solves_without(finished, pile, lifted) }
}

spec fn has_just_pinned(rest: Stack, pile: Stack, pins: [Int]) -> Bool {
  rest.pyramid == pile.pyramid and rest.crate == pile.crate and every cluster: Int {
    rest.placed.get(cluster) == if pins.has(cluster) { pile.placed.get(cluster) } else { none }
  }
}

// A set loses no more than any list that has all of its clusters.
proof fn loses_no_more(crate: [Shape], set: [Int], other: [Int]) {
  require has_no_repeats(set), every cluster in set { other.has(cluster) }
  claim set.size <= other.size and oranges_on(crate, set) <= oranges_on(crate, other)

  last = set.last() else return
  at = other.find(last) else return
  loses_no_more(crate, set[..set.size - 1], other[..at] + other[at + 1..])
}

proof fn first_is_empty(pile: Stack, pins: [Int], sets: [List<Int>]) {
  require are_the_choices(pile, pins, sets), are_in_order(pile, sets)
  claim sets.size > 0 and sets[0].is_empty()

  prove are_unpinned(pile, pins, List<Int>())
  prove any set in sets { set.is_empty() }
}

// Any way out has the clusters of some set, and that isn't one of those that were ruled out.
proof fn none_is_better(pile: Stack, pins: [Int], sets: [List<Int>], at: Int, other: List<Int>) {
  require are_the_choices(pile, pins, sets), are_in_order(pile, sets), 0 <= at < sets.size
  require every i in 0..at { is_no_help(pile, sets[i]) }
  claim if is_way_out(pile, pins, other) { not loses_less(pile.crate, other, sets[at]) }

  if not is_way_out(pile, pins, other) { return }
  same = sets.find_where(set => every cluster: Int { set.has(cluster) == other.has(cluster) })
    else return
  loses_no_more(pile.crate, sets[same], other)
}

pub proof fn is_true_of_equal(answer: Answer, pile: Stack, same: Stack, pins: [Int]) {
  claim if pile == same and answer.is_true_of(pile, pins) { answer.is_true_of(same, pins) }

  if pile != same { return }
  prove every other: List<Int> {
    if is_way_out(same, pins, other) { is_way_out(pile, pins, other) }
  } by {
    prove every finished: Stack {
      solves_without(finished, same, other) == solves_without(finished, pile, other)
    }
  }
}

// A better way out of what's left, with the lifted cluster added, would have been better before.
pub proof fn the_rest_are_best(
  pile: Stack,
  pins: [Int],
  named: List<Int>,
  found: Solution,
  at: Int,
  rest: Stack,
  others: List<Int>,
) {
  require Answer.lift(named, found).is_true_of(pile, pins), 0 <= at < named.size
  require rest.is_left_of(pile, [named[at]]), others == named[..at] + named[at + 1..]
  claim Answer.lift(others, found).is_true_of(rest, pins)
  claim others.is_empty() or rest.is_dead_end()

  prove every cluster: Int {
    others.has(cluster) == (named.has(cluster) and cluster != named[at])
  }

  prove oranges_on(pile.crate, named)
    == oranges_on(pile.crate, others) + oranges_on(pile.crate, [named[at]])
  prove every other: List<Int> {
    if is_way_out(rest, pins, other) { not loses_less(pile.crate, other, others) }
  } by {
    if is_way_out(rest, pins, other) {
      prove every finished: Stack {
        if solves_without(finished, rest, other) {
          solves_without(finished, pile, other + [named[at]])
        }
      }

      prove is_way_out(pile, pins, other + [named[at]])
    }
  }

  prove others.is_empty() or not is_way_out(rest, pins, List<Int>())
}
