// Some stacks that can't be finished, for the tests of the way out.
import ./display { Display }
import ./lattice { Point }
import ./stack { Placement, Stack }

pub table DeadEnd | shown: Display {
  a               | :barrow
  b               | :window
  c               | :orangery
  d               | :harvest
}

// Each row has a cluster's index in the crate, and its oranges.
table rows(dead_end: DeadEnd) -> List<(Int, List<(Int, Int, Int)>)> {
  :a => [
    (0, [(-1, -3, -2), (0, -2, -2), (-1, -2, -1), (0, -1, -1), (-1, -1, 0)]),
    (1, [(-3, 0, -3), (-2, -1, -3), (-1, -2, -3), (0, -3, -3)]),
    (3, [(-3, -1, -2), (-2, 0, -2), (-1, 0, -1)]),
    (4, [(-3, -3, 0), (-3, -2, -1), (-2, -3, -1), (-2, -2, -2)]),
  ]
  :b => [
    (1, [(-2, 1, -3), (-1, 0, -3), (0, -1, -3), (1, -2, -3), (0, -2, -2)]),
    (2, [(0, 0, 0), (0, 1, -1), (0, 0, -2), (0, 1, -3)]),
  ]
  :c => [
    (0, [(-3, -2, -5), (-2, -2, -4), (-2, -1, -3), (-1, -1, -2), (-1, 0, -1)]),
    (1, [(-5, -5, 0), (-4, -5, -1), (-3, -5, -2), (-2, -5, -3), (-1, -5, -4)]),
    (2, [(-5, -4, -1), (-4, -3, -1), (-3, -2, -1), (-2, -2, -2), (-1, -2, -3)]),
    (3, [(-1, -1, 0), (-1, -2, -1), (-1, -3, -2), (-1, -4, -3), (-1, -3, -4)]),
    (4, [(-5, -3, -2), (-4, -2, -2), (-3, -1, -2), (-2, 0, -2), (-2, -1, -1)]),
    (5, [(-5, 0, -5), (-5, -1, -4), (-4, 0, -4), (-4, -1, -3), (-3, 0, -3)]),
    (6, [(0, -5, -5), (0, -4, -4), (0, -3, -3), (0, -2, -2)]),
    (7, [(-1, -4, -5), (-2, -4, -4), (-3, -4, -3), (-2, -3, -3)]),
    (8, [(-4, -3, -3), (-3, -2, -3), (-3, -1, -4), (-4, -1, -5)]),
    (9, [(-5, -2, -3), (-4, -2, -4), (-3, -3, -4), (-2, -3, -5)]),
    (11, [(-4, -4, 0), (-3, -4, -1), (-2, -4, -2)]),
    (12, [(-4, -4, -2), (-3, -3, -2), (-2, -3, -1)]),
  ]
  :d => [
    (0, [(1, 1, -4), (0, 0, -4), (-1, -1, -4), (-2, -2, -4), (-3, -1, -4)]),
    (3, [(1, 0, -1), (0, 0, -2), (-1, 0, -3), (-2, 0, -4), (-2, -1, -3)]),
    (4, [(-1, -3, -4), (0, -2, -4), (-1, -2, -3), (0, -1, -3), (-1, -1, -2)]),
    (5, [(-3, 0, -3), (-2, 0, -2), (-1, 0, -1), (0, 0, 0)]),
    (6, [(3, 1, -4), (2, 2, -4), (1, 3, -4), (0, 2, -4)]),
    (7, [(2, -1, -3), (1, 0, -3), (0, 1, -3), (-1, 1, -4)]),
    (8, [(1, -1, -4), (2, 0, -4), (3, -1, -4), (4, 0, -4)]),
    (9, [(-1, 3, -4), (-1, 2, -3), (0, 2, -2), (0, 1, -1)]),
    (10, [(1, 2, -3), (1, 1, -2), (2, 1, -3), (2, 0, -2)]),
    (11, [(-4, 0, -4), (-3, 1, -4), (-2, 2, -4)]),
    (12, [(0, -4, -4), (1, -3, -4), (1, -2, -3)]),
  ]
}

pub fn DeadEnd.placements(self) -> List<Placement> {
  rows(self).map(((cluster, oranges)) => Placement {
    cluster,
    oranges: oranges.map(((x, y, z)) => Point(x, y, z)),
  })
}

pub fn DeadEnd.pile(self) -> Stack {
  var pile = @shown.empty_stack()
  for placement in @placements() { expect pile.place(placement) }
  pile
}
