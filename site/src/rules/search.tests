import random
import ./display { Display }

fn settled(start: Stack) -> Verdict {
  var search = Search(start)
  search.advance(10_000_000)
  search.verdict(true)
}

fn options_for(start: Stack, cluster: Int) -> List<Placement> {
  fits.anywhere(start.crate[cluster], Set.of(start.gaps()))
    .map(oranges => Placement { cluster, oranges })
}

fn with_placed(start: Stack, placement: Placement) -> Stack {
  var next = copy start
  expect next.place(placement)
  next
}

// Tries each cluster in turn at every spot, with no cleverness.
fn can_finish_plainly(start: Stack) -> Bool {
  cluster = start.in_crate().first() else return start.gaps().is_empty()
  options_for(start, cluster).any(option => can_finish_plainly(with_placed(start, option)))
}

test "every display can be finished by following hints, and needs a cluster to lean" {
  var current = Display.all[each(0..7)].empty_stack()
  :can_finish(found) = settled(current) else panic("there's no solution")
  for cluster in current.in_crate() {
    expect current.place(found.hint(current, cluster) else panic("there's no hint"))
    expect found.hint(current, cluster) is none
  }

  expect current.is_finished()
  expect current.placed.any((_, oranges) => oranges.any(orange => {
    current.pyramid.layer_of(orange) != current.pyramid.layer_of(oranges[0])
  }))
}

test "no display can be packed flat, since only a cluster that leans can fill the top" {
  empty = Display.all[each(0..7)].empty_stack()
  stand = empty.pyramid
  [top] = stand.positions.filter(point => stand.layer_of(point) == stand.layers - 1)
    else panic("the top layer has one position")
  options = empty.in_crate().flat_map(cluster => options_for(empty, cluster))
  reaching = options.filter(option => option.oranges.has(top))
  expect not reaching.is_empty()
  for option in reaching {
    expect option.oranges.any(orange => stand.layer_of(orange) != stand.layer_of(top))
  }
}

test "after any first move on the two smallest displays, it agrees with a plain search" {
  // On the counter each cluster has one spot and its mirror images, so no first move is wrong.
  (chosen, has_wrong_moves) = each((Display.counter, false), (Display.basket, true))
  empty = chosen.empty_stack()
  var hopeful = 0, hopeless = 0
  for option in empty.in_crate().flat_map(cluster => options_for(empty, cluster)) {
    start = with_placed(empty, option)
    if can_finish_plainly(start) {
      expect settled(start) is :can_finish(_)
      hopeful += 1
    } else {
      expect settled(start) is :cannot_finish
      hopeless += 1
    }
  }

  expect hopeful > 0 and (hopeless > 0) == has_wrong_moves
}

test "in the middle of a larger display, it agrees with a plain search" (a: u8, b: u8) {
  var start = Display.barrow.empty_stack()
  for (cluster, choice) in [(0, a), (1, b)] {
    options = options_for(start, cluster)
    if not options.is_empty() {
      start = with_placed(start, options[Int(choice) % options.size])
    }
  }

  expect (settled(start) is :can_finish(_)) == can_finish_plainly(start)
}

// Fills the first gap in each way that it can, which is quick enough for any display's endgame.
fn can_fill_plainly(gaps: [Point], moves: [Placement]) -> Bool {
  gap = gaps.first() else return true
  moves.any(
    move => move.oranges.has(gap)
      and can_fill_plainly(
        gaps.filter(other => not move.oranges.has(other)),
        moves.filter(
          other => other.cluster != move.cluster
            and not other.oranges.any(orange => move.oranges.has(orange))
        ),
      )
  )
}

// Lifts some clusters out of a finished stack, and puts one of them back wherever it fits.
fn shuffled(finished: Stack, edit rng: random.Rng) -> Stack {
  var pile = copy finished
  lifted = rng.sample(finished.placed.keys(), min(finished.placed.size, 3 + rng.below(6)))
  for cluster in lifted { _ = pile.lift(cluster) }
  with_placed(pile, rng.choice(options_for(pile, lifted[0])) else panic("it fits where it was"))
}

test "on every display, a search that's paused and resumed agrees with a plain one" {
  set_time_limit(2m)

  shown = Display.all[each(0..7)]
  :can_finish(first) = settled(shown.empty_stack()) else panic("there's no solution")
  var rng = random.new(Int(shown)), hopeful = 0, hopeless = 0, pauses = 0
  for _ in 0..60 {
    start = shuffled(first.finished, edit rng)
    var search = Search(start)
    while search.verdict(false) is :checking {
      expect search.verdict(true) is :unknown
      search.advance(1 + rng.below(200))
      pauses += 1
    }

    moves = start.in_crate().flat_map(cluster => options_for(start, cluster))
    if can_fill_plainly(start.gaps(), moves) {
      expect search.verdict(true) is :can_finish(_) and search.verdict(true) == settled(start)
      hopeful += 1
    } else {
      expect search.verdict(true) is :cannot_finish

      // A gap that's out of reach ends a search at once, so that wouldn't show much.
      if search.unreachable_gaps().is_empty() { hopeless += 1 }
    }
  }

  expect hopeful > 0 and (shown == :counter or (hopeless > 0 and pauses > 60))
}

test "a search that's narrowed to a fuller stack agrees with a fresh one" {
  shown = Display.all[each(0..7)]
  widest = Search(shown.empty_stack())
  :can_finish(first) = settled(widest.start) else panic("there's no solution")
  var rng = random.new(Int(shown))
  for _ in 0..10 {
    start = shuffled(first.finished, edit rng)
    var search = widest.narrowed(start)
    search.advance(10_000_000)
    expect search.verdict(true) == settled(start)
    expect search.unreachable_gaps() == Search(start).unreachable_gaps()
  }
}

test "a search that's cut short doesn't know, and can carry on" {
  var search = Search(Display.harvest.empty_stack())
  search.advance(100)
  expect search.verdict(false) is :checking and search.verdict(true) is :unknown
  search.advance(10_000_000)
  expect search.verdict(true) is :can_finish(_)
}

test "a solution gives no hint for a stack that has left it, or for another display" {
  empty = Display.counter.empty_stack()
  :can_finish(found) = settled(empty) else panic("there's no solution")
  hinted = (found.hint(empty, 0) else panic("there's no hint")).oranges
  for option in options_for(empty, 0) {
    expect (found.hint(with_placed(empty, option), 1) is not none) == (option.oranges == hinted)
  }

  expect found.hint(Display.basket.empty_stack(), 0) is none
}

test "the gaps that a row can't reach are those that are on no free edge" {
  var rows = Stack(Display.counter.empty_stack().pyramid, [:row_3, :row_3])
  expect Search(rows).unreachable_gaps() == []

  // Of the six edges, only the opposite one is left whole.
  edge: List<Point> = [Point(0, 0, 0), Point(-1, -1, 0), Point(-2, -2, 0)]
  expect rows.place(Placement { cluster: 0, oranges: edge })
  expect Search(rows).unreachable_gaps()
    == [Point(-2, -1, -1), Point(-1, -2, -1), Point(-1, 0, -1), Point(0, -1, -1)]
}
