// Looks for the way out of a dead end. It tries each set of clusters that could be lifted, from the
// least work lost to the most, so the first that will do is the answer.
import ./search { Search }
import ./solution { Solution }
import ./stack { Stack }

// This much of a search takes about as long as starting one.
const effort_per_turn = 10_000

// `found` is how to finish the stack once the named clusters are out.
pub type Answer = thinking | lift(named: List<Int>, found: Solution) | pins_forbid | unknown

pub spec fn Answer.is_true_of(self, pile: Stack, pins: [Int]) -> Bool {
  match self {
    :lift(named, found) => are_unpinned(pile, pins, named)
      and has_no_repeats(named)
      and solves_without(found.finished, pile, named)
      and every other: List<Int> {
        if is_way_out(pile, pins, other) { not loses_less(pile, other, named) }
      }
    :pins_forbid => every other: List<Int> { not is_way_out(pile, pins, other) }
    :thinking | :unknown => true
  }
}

pub spec fn are_unpinned(pile: Stack, pins: [Int], lifted: [Int]) -> Bool {
  every cluster in lifted { pile.placed.has(cluster) and not pins.has(cluster) }
}

spec fn has_no_repeats(clusters: [Int]) -> Bool {
  every j in 0..clusters.size {
    every i in 0..j { clusters[i] != clusters[j] }
  }
}

// Whether this is a full pyramid that has all of the stack's other clusters where they are.
pub spec fn solves_without(finished: Stack, pile: Stack, lifted: [Int]) -> Bool {
  finished.pyramid == pile.pyramid
    and finished.crate == pile.crate
    and finished.finishes(finished)
    and every cluster, oranges in pile.placed {
      lifted.has(cluster) or finished.placed.get(cluster) == oranges
    }
}

pub spec fn is_way_out(pile: Stack, pins: [Int], lifted: [Int]) -> Bool {
  are_unpinned(pile, pins, lifted)
    and any finished: Stack { solves_without(finished, pile, lifted) }
}

// Fewer clusters, or as many with fewer oranges.
pub spec fn loses_less(pile: Stack, these: [Int], those: [Int]) -> Bool {
  these.size < those.size
    or (these.size == those.size and oranges_on(pile, these) < oranges_on(pile, those))
}

pub spec fn oranges_on(pile: Stack, clusters: [Int]) -> Int {
  clusters.sum(cluster => pile.crate[cluster].pegs.size)
}

// The sets before `at` have been ruled out, and `trying` is on that one. `around_pins` runs beside
// it with only the pinned clusters in, since if that fails there's no need to try the rest.
pub type Escape {
  pub readonly start: Stack,
  pub readonly pins: List<Int>,
  sets: List<List<Int>>,
  at: Int,
  trying: Search?,
  around_pins: Search,
}

pub fn Escape.new(start: Stack, pins: [Int]) -> Escape {
  proved require start.is_dead_end()

  unpinned = List
    .filled_by(start.crate.size, cluster => cluster)
    .filter(cluster => start.placed.has(cluster) and not pins.has(cluster))
  sets = subsets(unpinned)
    .sorted_by(set => (set.size, set.sum(cluster => start.crate[cluster].pegs.size)))

  // The first set is empty, and it may have taken a long search to rule that out already.
  around_pins = Search(start.without(unpinned))
  trying = search_without(start, sets, 1, around_pins)
  Escape { start, pins, sets, at: 1, trying, around_pins }
}

fn subsets(clusters: [Int]) -> List<List<Int>> {
  var sets: List<List<Int>> = [[]]
  for cluster in clusters { sets.append(sets.map(set => set + [cluster])) }
  sets
}

fn search_without(start: Stack, sets: [List<Int>], at: Int, around_pins: Search) -> Search? {
  if at < sets.size { around_pins.narrowed(start.without(sets[at])) } else { none }
}

// Each turn rules out one set at most.
pub fn Escape.advance(edit self, turns: Int) {
  @around_pins.advance(effort_per_turn)
  for _ in 0..turns {
    edit trying = @trying else return
    trying.advance(effort_per_turn)
    if trying.verdict(false) is :cannot_finish {
      @trying = search_without(@start, @sets, @at + 1, @around_pins)
      @at += 1
    }
  }
}

pub fn Escape.answer(self, is_out_of_time: Bool) -> Answer {
  claim result.is_true_of(@start, @pins)

  trying = @trying else return :pins_forbid
  if trying.verdict(false) is :can_finish(found) { return :lift(@sets[@at], found) }
  if @around_pins.verdict(false) is :cannot_finish { return :pins_forbid }
  if is_out_of_time { :unknown } else { :thinking }
}
