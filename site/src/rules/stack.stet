// A pyramid, a crate of clusters to fill it with, and where some of those have been put.
import json { Json }
import ./lattice { Point }
import ./pyramid { Pyramid }
import ./shape { Shape }

// A cluster is known by its index in the crate. Its oranges are in the order of its shape's pegs.
pub data Placement { cluster: Int, oranges: List<Point> }
pub Placement is Json

pub type Stack {
  pub readonly pyramid: Pyramid,
  pub readonly crate: List<Shape>,
  pub readonly placed: Map<Int, List<Point>>,
}
  // Each position holds at most one orange.
  claim every a, these in @placed {
    every b, those in @placed {
      a == b or every orange in these { not those.has(orange) }
    }
  }
  claim every _, oranges in @placed { are_distinct(oranges) }
  // Nothing sticks out of the pyramid.
  claim every _, oranges in @placed {
    every orange in oranges { @pyramid.positions.has(orange) }
  }
  // Every cluster comes from the crate, and is neither bent nor stretched.
  claim every cluster, oranges in @placed {
    0 <= cluster < @crate.size and @crate[cluster].is_kept_by(oranges)
  }

// No orange is ever squeezed into another, whichever clusters they're on.
pub proof fn oranges_never_overlap(pile: Stack, a: Int, i: Int, b: Int, j: Int) {
  claim if pile.placed.get(a)?.get(i) is some(this) and pile.placed.get(b)?.get(j) is some(that) {
    (a, i) == (b, j) or this.to(that).squared_length() >= lattice.touching
  }

  this = pile.placed.get(a)?.get(i) else return
  that = pile.placed.get(b)?.get(j) else return
  pile.pyramid.positions_are_apart(this, that)
}

// No crate can be packed flat, since the top orange has a layer to itself.
pub proof fn some_cluster_leans(pile: Stack) {
  require pile.is_finished(), pile.pyramid.layers > 0
  claim any _, oranges in pile.placed {
    any orange in oranges {
      pile.pyramid.base.height_of(orange) != pile.pyramid.base.height_of(oranges[0])
    }
  }

  prove pile.pyramid.positions.has(Point {})
}

// Claims about the page's vars need to know that there's some stack.
pub spec fn some_stack() -> Stack { Stack(Pyramid(:square, 0), []) }

pub fn Stack.new(pyramid: Pyramid, crate: [Shape]) -> Stack {
  Stack { pyramid, crate, placed: Map() }
}

fn are_distinct(oranges: [Point]) -> Bool {
  claim result == every i in 0..oranges.size {
    every j in 0..i { oranges[i] != oranges[j] }
  }

  for i, orange in oranges {
    if oranges[..i].has(orange) { return false }
  }

  true
}

// A flat shape's mirror image is the shape turned over, so its distances are all that it has to
// keep.
fn keeps_shape(form: Shape, oranges: [Point]) -> Bool {
  claim result == form.is_kept_by(oranges)

  if oranges.size != form.pegs.size { return false }
  for i in 0..oranges.size {
    for j in 0..i {
      on_skewer = form.grid.squared_distance(form.pegs[i], form.pegs[j])
      if oranges[i].squared_distance(oranges[j]) != on_skewer { return false }
    }
  }

  true
}

pub spec fn Stack.has_gap_at(self, point: Point) -> Bool {
  @pyramid.positions.has(point) and every _, oranges in @placed { not oranges.has(point) }
}

pub fn Stack.is_gap(self, point: Point) -> Bool {
  @pyramid.positions.has(point) and @placed.all((_, oranges) => not oranges.has(point))
}

pub fn Stack.is_in_crate(self, cluster: Int) -> Bool {
  0 <= cluster < @crate.size and not @placed.has(cluster)
}

// Whether the cluster is in the crate, and these are gaps that it fills without bending.
pub spec fn Stack.has_room_for(self, placement: Placement) -> Bool {
  0 <= placement.cluster < @crate.size
    and not @placed.has(placement.cluster)
    and @crate[placement.cluster].is_kept_by(placement.oranges)
    and every orange in placement.oranges { @has_gap_at(orange) }
}

// Whether this is `start` with the rest of its crate put in, and no gap left.
pub spec fn Stack.finishes(self, start: Stack) -> Bool {
  @pyramid == start.pyramid
    and @crate == start.crate
    and (every cluster, oranges in start.placed { @placed.get(cluster) == oranges })
    and (every cluster in 0..@crate.size { @placed.has(cluster) })
    and every point in @pyramid.positions {
      any _, oranges in @placed { oranges.has(point) }
    }
}

pub spec fn Stack.is_dead_end(self) -> Bool {
  every finished: Stack { not finished.finishes(self) }
}

// Whether this is a gap that no cluster in the crate can fill.
pub spec fn Stack.is_out_of_reach(self, point: Point) -> Bool {
  @has_gap_at(point)
    and every move: Placement { not (@has_room_for(move) and move.oranges.has(point)) }
}

pub fn Stack.accepts(self, placement: Placement) -> Bool {
  // Nothing is refused without one of has_room_for's reasons.
  claim result == @has_room_for(placement)

  // This adds that no two of its own oranges share a position, whatever its shape's pegs are.
  claim if result { are_distinct(placement.oranges) }

  @is_in_crate(placement.cluster)
    and placement.oranges.all(orange => @is_gap(orange))
    and are_distinct(placement.oranges)
    and keeps_shape(@crate[placement.cluster], placement.oranges)
}

// Returns false, and changes nothing, if the cluster can't go there.
pub fn Stack.place(edit self, placement: Placement) -> Bool {
  claim result == old @accepts(placement)
  claim if result { @placed.get(placement.cluster) == placement.oranges }
  claim if not result { identical(self, old self) }
  claim identical(self, Stack { ..old self, placed: @placed })
  claim every other: Int {
    other == placement.cluster or @placed.get(other) == (old @placed).get(other)
  }

  if not @accepts(placement) { return false }
  @placed[placement.cluster] = placement.oranges
  true
}

// Puts a cluster back in the crate, and returns where it was.
pub fn Stack.lift(edit self, cluster: Int) -> List<Point>? {
  claim result == (old @placed).get(cluster) and not @placed.has(cluster)
  claim identical(self, Stack { ..old self, placed: @placed })
  claim every other: Int {
    other == cluster or @placed.get(other) == (old @placed).get(other)
  }

  @placed.swap_remove(cluster)
}

// Whether this is `pile` with these clusters back in the crate, and the others where they were.
pub spec fn Stack.is_left_of(self, pile: Stack, lifted: [Int]) -> Bool {
  @pyramid == pile.pyramid and @crate == pile.crate and every cluster: Int {
    @placed.get(cluster) == if lifted.has(cluster) { none } else { pile.placed.get(cluster) }
  }
}

pub fn Stack.without(self, lifted: [Int]) -> Stack {
  claim result.is_left_of(self, lifted)

  var rest = copy self
  for cluster in lifted { _ = rest.lift(cluster) }
  rest
}

pub fn Stack.is_finished(self) -> Bool {
  claim result
    == ((every point in @pyramid.positions {
      any _, oranges in @placed { oranges.has(point) }
    }) and every cluster in 0..@crate.size { @placed.has(cluster) })

  @gaps().is_empty() and @in_crate().is_empty()
}

pub fn Stack.gaps(self) -> List<Point> {
  claim every point: Point { result.has(point) == @has_gap_at(point) }
  claim every j in 0..result.size {
    every i in 0..j { result[i] != result[j] }
  }

  @pyramid.positions.filter(point => @is_gap(point))
}

pub fn Stack.in_crate(self) -> List<Int> {
  claim every cluster: Int {
    result.has(cluster) == (0 <= cluster < @crate.size and not @placed.has(cluster))
  }

  claim every j in 0..result.size {
    every i in 0..j { result[i] != result[j] }
  }

  List.filled_by(@crate.size, cluster => cluster).filter(cluster => not @placed.has(cluster))
}

// The gaps that have an orange over them.
pub fn Stack.buried_gaps(self) -> List<Point> {
  // A gap is buried just if it touches an orange that's higher up.
  claim every point: Point {
    result.has(point)
      == (@has_gap_at(point) and any _, oranges in @placed {
        any orange in oranges {
          orange.to(point).squared_length() == lattice.touching
            and @pyramid.base.height_of(orange) > @pyramid.base.height_of(point)
        }
      })
  }

  @gaps().filter(
    gap => @placed.any((_, oranges) => oranges.any(orange => @pyramid.rests_on(orange, gap)))
  )
}
