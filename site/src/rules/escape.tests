import random
import ../picture/variety { Variety, indexes_of }
import ./dead_ends { DeadEnd }
import ./display { Display }
import ./fits
import ./lattice { Point }
import ./stack { Placement }

fn settled(pile: Stack, pins: [Int], turns: Int = 50) -> Answer {
  var looking = Escape(pile, pins)
  while looking.answer(false) is :thinking {
    expect looking.answer(true) is :unknown
    looking.advance(turns)
  }

  looking.answer(true)
}

fn names(dead_end: DeadEnd, pins: [Variety] = []) -> Text {
  :lift(named, _) = settled(dead_end.pile(), indexes_of(pins)) else return "nothing"
  named.map(cluster => variety.of(cluster).label).join(", ")
}

test "it names the fewest clusters, and leaves the pinned ones in" {
  expect names(:a) == "Blood" and names(:a, pins: [:king]) == "Blood"
  expect names(:a, pins: [:blood]) == "Navel, King"
  expect settled(DeadEnd.a.pile(), indexes_of([:blood, :king])) is :pins_forbid
  expect names(:c) == "Clementine, Seville, Tarocco"
  expect names(:c, pins: [:clementine]) == "Blood, Bergamot, Tarocco, Satsuma"
}

test "of two clusters that would each do, it names the one with fewer oranges" {
  expect names(:b) == "Jaffa" and names(:b, pins: [:jaffa]) == "Clementine"
  expect settled(DeadEnd.b.pile(), indexes_of([:clementine, :jaffa])) is :pins_forbid
}

test "a hard stack has one of its two best answers" {
  expect names(:d) is "Blood, Cara Cara, Bergamot, Sudachi, Tarocco, Satsuma"
    | "Seville, Bergamot, Moro, Sudachi, Oroblanco, Tarocco"
}

fn moves_from(pile: Stack) -> List<Placement> {
  pile.in_crate().flat_map(cluster => {
    fits.anywhere(pile.crate[cluster], Set.of(pile.gaps()))
      .map(oranges => Placement { cluster, oranges })
  })
}

// Every solution, by filling the first gap in each way that it can be.
fn ways_to_fill(gaps: [Point], moves: [Placement]) -> List<List<Placement>> {
  gap = gaps.first() else return [[]]
  moves.filter(move => move.oranges.has(gap)).flat_map(move => {
    left = moves.filter(
      other => other.cluster != move.cluster
        and not other.oranges.any(orange => move.oranges.has(orange))
    )

    ways_to_fill(gaps.filter(other => not move.oranges.has(other)), left).map(way => way + [move])
  })
}

// The stack's clusters that a solution has somewhere else.
fn moved_by(way: [Placement], pile: Stack) -> List<Placement> {
  way.filter(
    move => pile.placed.get(move.cluster) is some(now) and now.sorted() != move.oranges.sorted()
  )
}

test "on the smaller displays, its answer is the best of all their solutions" {
  set_time_limit(2m)

  shown = Display.all[each(0..4)]
  empty = shown.empty_stack()
  ways = ways_to_fill(empty.gaps(), moves_from(empty))
  var rng = random.new(Int(shown)), answered = 0, forbidden = 0
  for _ in 0..80 {
    var pile = copy empty
    for _ in 0..2 + rng.below(5) { expect pile.place(rng.choice(moves_from(pile)) else break) }
    pins = pile.placed.keys().filter(_ => rng.below(5) == 0)
    all_moved = ways.map(way => moved_by(way, pile))
    if all_moved.any(moved => moved.is_empty()) { continue }
    allowed = all_moved
      .filter(moved => not moved.any(move => pins.has(move.cluster)))
      .map(moved => (moved.size, moved.sum(move => move.oranges.size), moved.map(it => it.cluster)))

    answer = settled(pile, pins, turns: 1 + rng.below(9))
    if allowed.min() is some((count, oranges, _)) {
      :lift(named, found) = answer else panic("there's a way out")
      expect allowed.any(it => (it.0, it.1, it.2.sorted()) == (count, oranges, named))
      expect found.contains(pile.without(named))
      answered += 1
    } else {
      expect answer is :pins_forbid
      forbidden += 1
    }
  }

  expect answered > 0 and (shown == :counter or forbidden > 0)
}

test "pins that trap a gap are reported at once, without trying every set of the others" {
  var looking = Escape(DeadEnd.d.pile(), indexes_of([:seville, :sudachi, :oroblanco]))
  looking.advance(1)
  expect looking.answer(false) is :pins_forbid
}
