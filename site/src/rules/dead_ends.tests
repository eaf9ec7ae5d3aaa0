// Some stacks that can't be finished, for the tests of the way out.
import ../picture/variety { Variety, placement_of }
import ./display { Display }
import ./lattice { Point }
import ./stack { Placement, Stack }

pub table DeadEnd | shown: Display {
  a               | :barrow
  b               | :window
  c               | :orangery
  d               | :harvest
}

// Each row has a cluster and its oranges.
table rows(dead_end: DeadEnd) -> List<(Variety, List<(Int, Int, Int)>)> {
  :a => [
    (:navel, [(-1, -3, -2), (0, -2, -2), (-1, -2, -1), (0, -1, -1), (-1, -1, 0)]),
    (:clementine, [(-3, 0, -3), (-2, -1, -3), (-1, -2, -3), (0, -3, -3)]),
    (:blood, [(-3, -1, -2), (-2, 0, -2), (-1, 0, -1)]),
    (:king, [(-3, -3, 0), (-3, -2, -1), (-2, -3, -1), (-2, -2, -2)]),
  ]
  :b => [
    (:clementine, [(-2, 1, -3), (-1, 0, -3), (0, -1, -3), (1, -2, -3), (0, -2, -2)]),
    (:jaffa, [(0, 0, 0), (0, 1, -1), (0, 0, -2), (0, 1, -3)]),
  ]
  :c => [
    (:navel, [(-3, -2, -5), (-2, -2, -4), (-2, -1, -3), (-1, -1, -2), (-1, 0, -1)]),
    (:clementine, [(-5, -5, 0), (-4, -5, -1), (-3, -5, -2), (-2, -5, -3), (-1, -5, -4)]),
    (:jaffa, [(-5, -4, -1), (-4, -3, -1), (-3, -2, -1), (-2, -2, -2), (-1, -2, -3)]),
    (:blood, [(-1, -1, 0), (-1, -2, -1), (-1, -3, -2), (-1, -4, -3), (-1, -3, -4)]),
    (:king, [(-5, -3, -2), (-4, -2, -2), (-3, -1, -2), (-2, 0, -2), (-2, -1, -1)]),
    (:cara_cara, [(-5, 0, -5), (-5, -1, -4), (-4, 0, -4), (-4, -1, -3), (-3, 0, -3)]),
    (:seville, [(0, -5, -5), (0, -4, -4), (0, -3, -3), (0, -2, -2)]),
    (:bergamot, [(-1, -4, -5), (-2, -4, -4), (-3, -4, -3), (-2, -3, -3)]),
    (:moro, [(-4, -3, -3), (-3, -2, -3), (-3, -1, -4), (-4, -1, -5)]),
    (:sudachi, [(-5, -2, -3), (-4, -2, -4), (-3, -3, -4), (-2, -3, -5)]),
    (:tarocco, [(-4, -4, 0), (-3, -4, -1), (-2, -4, -2)]),
    (:satsuma, [(-4, -4, -2), (-3, -3, -2), (-2, -3, -1)]),
  ]
  :d => [
    (:navel, [(1, 1, -4), (0, 0, -4), (-1, -1, -4), (-2, -2, -4), (-3, -1, -4)]),
    (:blood, [(1, 0, -1), (0, 0, -2), (-1, 0, -3), (-2, 0, -4), (-2, -1, -3)]),
    (:king, [(-1, -3, -4), (0, -2, -4), (-1, -2, -3), (0, -1, -3), (-1, -1, -2)]),
    (:cara_cara, [(-3, 0, -3), (-2, 0, -2), (-1, 0, -1), (0, 0, 0)]),
    (:seville, [(3, 1, -4), (2, 2, -4), (1, 3, -4), (0, 2, -4)]),
    (:bergamot, [(2, -1, -3), (1, 0, -3), (0, 1, -3), (-1, 1, -4)]),
    (:moro, [(1, -1, -4), (2, 0, -4), (3, -1, -4), (4, 0, -4)]),
    (:sudachi, [(-1, 3, -4), (-1, 2, -3), (0, 2, -2), (0, 1, -1)]),
    (:oroblanco, [(1, 2, -3), (1, 1, -2), (2, 1, -3), (2, 0, -2)]),
    (:tarocco, [(-4, 0, -4), (-3, 1, -4), (-2, 2, -4)]),
    (:satsuma, [(0, -4, -4), (1, -3, -4), (1, -2, -3)]),
  ]
}

pub fn DeadEnd.placements(self) -> List<Placement> {
  rows(self).map(((cluster, oranges)) => {
    placement_of(cluster, oranges.map(((x, y, z)) => Point(x, y, z)))
  })
}

pub fn DeadEnd.pile(self) -> Stack {
  var pile = @shown.empty_stack()
  for placement in @placements() { expect pile.place(placement) }
  pile
}

// These clusters' oranges, in the order of their skewers.
pub fn DeadEnd.oranges_of(self, clusters: [Variety]) -> List<Point> {
  chosen = @placements().filter(move => clusters.has(variety.of(move.cluster)))
  chosen.flat_map(move => move.oranges)
}
