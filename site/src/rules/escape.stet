// Looks for the way out of a dead end. It tries each set of clusters that could be lifted, from the
// least work lost to the most, so the first that will do is the answer.
import ./search { Search }
import ./shape { Shape }
import ./solution { Solution }
import ./stack { Stack }

part proofs/escape

// This much of a search takes about as long as starting one.
const effort_per_turn = 10_000

// `found` is how to finish the stack once the named clusters are out.
pub type Answer = thinking | lift(named: List<Int>, found: Solution) | pins_forbid | unknown

pub spec fn Answer.is_true_of(self, pile: Stack, pins: [Int]) -> Bool {
  match self {
    :lift(named, found) => are_unpinned(pile, pins, named)
      and has_no_repeats(named)
      and solves_without(found.finished, pile, named)
      and every other: List<Int> {
        if is_way_out(pile, pins, other) { not loses_less(pile.crate, other, named) }
      }
    :pins_forbid => every other: List<Int> { not is_way_out(pile, pins, other) }
    :thinking | :unknown => true
  }
}

// Someone who lifts just what's named is never left at a dead end, never loses a pinned cluster,
// and couldn't have got out with fewer.
pub proof fn an_answer_can_be_trusted(
  answer: Answer,
  pile: Stack,
  pins: [Int],
  lifted: List<Int>,
  rest: Stack,
) {
  require answer.is_true_of(pile, pins), rest.is_left_of(pile, lifted)
  claim if answer is :lift(named, _) and lifted == named {
    not rest.is_dead_end() and every pin in pins { rest.placed.get(pin) == pile.placed.get(pin) }
  }

  claim if answer is :lift(named, _)
      and lifted.size < named.size
      and are_unpinned(pile, pins, lifted) {
    rest.is_dead_end()
  }

  claim if answer is :pins_forbid and are_unpinned(pile, pins, lifted) { rest.is_dead_end() }

  // To finish what's left is just to solve the stack without those clusters.
  prove every finished: Stack {
    finished.finishes(rest) == solves_without(finished, pile, lifted)
  }
}

pub spec fn are_unpinned(pile: Stack, pins: [Int], lifted: [Int]) -> Bool {
  every cluster in lifted { pile.placed.has(cluster) and not pins.has(cluster) }
}

spec fn has_no_repeats(clusters: [Int]) -> Bool {
  every j in 0..clusters.size {
    every i in 0..j { clusters[i] != clusters[j] }
  }
}

// Whether this is a full pyramid that has all of the stack's other clusters where they are. Only a
// full one finishes itself.
pub spec fn solves_without(finished: Stack, pile: Stack, lifted: [Int]) -> Bool {
  finished.pyramid == pile.pyramid
    and finished.crate == pile.crate
    and finished.finishes(finished)
    and every cluster, oranges in pile.placed {
      lifted.has(cluster) or finished.placed.get(cluster) == oranges
    }
}

pub spec fn is_way_out(pile: Stack, pins: [Int], lifted: [Int]) -> Bool {
  are_unpinned(pile, pins, lifted)
    and any finished: Stack { solves_without(finished, pile, lifted) }
}

// Fewer clusters, or as many with fewer oranges.
pub spec fn loses_less(crate: [Shape], these: [Int], those: [Int]) -> Bool {
  these.size < those.size
    or (these.size == those.size and oranges_on(crate, these) < oranges_on(crate, those))
}

pub spec fn oranges_on(crate: [Shape], clusters: [Int]) -> Int {
  clusters.sum(cluster => if 0 <= cluster < crate.size { crate[cluster].pegs.size } else { 0 })
}

// The sets before `at` have been ruled out, and `trying` is on that one. `around_pins` runs beside
// it with only the pinned clusters in, since if that fails there's no need to try the rest.
pub type Escape {
  pub readonly start: Stack,
  pub readonly pins: List<Int>,
  sets: List<List<Int>>,
  at: Int,
  trying: Search?,
  around_pins: Search,
}
  claim are_in_order(@start, @sets) and are_the_choices(@start, @pins, @sets)
  claim 0 <= @at <= @sets.size and (@trying is none) == (@at == @sets.size)
  claim every i in 0..@at { is_no_help(@start, @sets[i]) }
  claim if @trying is some(trying) { trying.start.is_left_of(@start, @sets[@at]) }
  claim has_just_pinned(@around_pins.start, @start, @pins)

pub fn Escape.new(start: Stack, pins: [Int]) -> Escape {
  proved require start.is_dead_end()
  claim identical(result.start, start) and result.pins == pins

  unpinned = List
    .filled_by(start.crate.size, cluster => cluster)
    .filter(cluster => start.placed.has(cluster) and not pins.has(cluster))
  prove every cluster: Int {
    unpinned.has(cluster) == (start.placed.has(cluster) and not pins.has(cluster))
  }

  sets = least_first(start, pins, unpinned)
  around_pins = Search(start.without(unpinned))

  // The first set is empty, and it may have taken a long search to rule that out already.
  proof first_is_empty(start, pins, sets)
  trying = search_without(start, pins, sets, 1, around_pins)
  Escape { start, pins, sets, at: 1, trying, around_pins }
}

fn least_first(start: Stack, pins: [Int], unpinned: [Int]) -> List<List<Int>> {
  proved require has_no_repeats(unpinned) and every cluster: Int {
    unpinned.has(cluster) == (start.placed.has(cluster) and not pins.has(cluster))
  }

  claim are_the_choices(start, pins, result) and are_in_order(start, result)

  sets = subsets(unpinned)
  prove are_the_choices(start, pins, sets)
  sets.sorted_by(set => (set.size, orange_count(start, set)))
}

fn orange_count(pile: Stack, clusters: [Int]) -> Int {
  claim result == oranges_on(pile.crate, clusters)

  clusters.sum(cluster => pile.crate[cluster].pegs.size)
}

fn subsets(clusters: [Int]) -> List<List<Int>> {
  proved require has_no_repeats(clusters)
  claim are_subsets(result, clusters)

  var sets: List<List<Int>> = [[]]
  for at, cluster in clusters {
    invariant are_subsets(sets, clusters[..at])

    sets.append(sets.map(set => set + [cluster]))
  }

  sets
}

fn search_without(
  start: Stack,
  pins: [Int],
  sets: [List<Int>],
  at: Int,
  around_pins: Search,
) -> Search? {
  proved require has_just_pinned(around_pins.start, start, pins)
  proved require every set in sets { are_unpinned(start, pins, set) }

  if at < sets.size { around_pins.narrowed(start.without(sets[at])) } else { none }
}

// Each turn rules out one set at most.
pub fn Escape.advance(edit self, turns: Int) {
  @around_pins.advance(effort_per_turn)
  for _ in 0..turns {
    edit trying = @trying else return
    trying.advance(effort_per_turn)
    if trying.verdict(false) is :cannot_finish {
      @trying = search_without(@start, @pins, @sets, @at + 1, @around_pins)
      @at += 1
    }
  }
}

pub fn Escape.answer(self, is_out_of_time: Bool) -> Answer {
  // Running out of time is never taken for an answer, and never left unsaid.
  claim result.is_true_of(@start, @pins)
  claim if is_out_of_time { result is not :thinking } else { result is not :unknown }

  trying = @trying else return :pins_forbid
  if trying.verdict(false) is :can_finish(found) {
    prove every other: List<Int> {
      if is_way_out(@start, @pins, other) { not loses_less(@start.crate, other, @sets[@at]) }
    } by {
      none_is_better(@start, @pins, @sets, @at, other)
    }

    return :lift(@sets[@at], found)
  }

  if @around_pins.verdict(false) is :cannot_finish { return :pins_forbid }
  if is_out_of_time { :unknown } else { :thinking }
}
