// Checks whether the clusters in the crate can finish a stack.
import ./cover { Cover, is_exact_cover }
import ./fits
import ./lattice { Point }
import ./solution { Solution }
import ./stack { Placement, Stack }

part proofs/search

pub type Verdict = checking | can_finish(Solution) | cannot_finish | unknown

pub spec fn Verdict.is_true_of(self, pile: Stack) -> Bool {
  match self {
    :can_finish(found) => found.contains(pile)
    :cannot_finish => pile.is_dead_end()
    :checking | :unknown => true
  }
}

// The cover has a row for each option, and a column for each gap and each cluster in the crate.
pub type Search { pub readonly start: Stack, options: List<Placement>, cover: Cover }
  claim are_the_moves(@start, @options)
  // Any way to finish the stack is an exact cover, so the search can't miss it.
  claim @start.is_dead_end()
    or any chosen: List<Int> { is_exact_cover(@cover.column_count, @cover.rows, chosen) }

// Whether these are all the moves that there's room for, and no others.
spec fn are_the_moves(start: Stack, options: [Placement]) -> Bool {
  (every option in options { start.has_room_for(option) }) and every move: Placement {
    if start.has_room_for(move) {
      any option in options { is_same_move(option, move) }
    }
  }
}

spec fn is_same_move(a: Placement, b: Placement) -> Bool {
  a.cluster == b.cluster and fits.are_same_oranges(a.oranges, b.oranges)
}

pub fn Search.new(start: Stack) -> Search {
  claim identical(result.start, start)

  among(start, moves_from(start))
}

// A search of a stack that has all of this one's clusters where they are, and perhaps more. Its
// moves are among this one's, and picking them out is quicker than finding them afresh.
pub fn Search.narrowed(self, fuller: Stack) -> Search {
  proved require fuller.pyramid == @start.pyramid and fuller.crate == @start.crate
  proved require every cluster, oranges in @start.placed { fuller.placed.get(cluster) == oranges }
  claim identical(result.start, fuller)

  room = Set.of(fuller.gaps())
  among(fuller, @options.filter(option => {
    not fuller.placed.has(option.cluster) and option.oranges.all(orange => room.has(orange))
  }))
}

fn among(start: Stack, take options: List<Placement>) -> Search {
  proved require are_the_moves(start, options)
  claim identical(result.start, start)

  (gaps, clusters) = (start.gaps(), start.in_crate())
  rows = rows_for(options, gaps, clusters)
  prove every finished: Stack {
    if finished.finishes(start) {
      any chosen: List<Int> { is_exact_cover(gaps.size + clusters.size, rows, chosen) }
    }
  } by {
    a_way_to_finish_is_a_cover(start, finished, gaps, clusters, options, rows)
  }

  Search { start, options, cover: Cover(gaps.size + clusters.size, rows) }
}

fn moves_from(start: Stack) -> List<Placement> {
  claim are_the_moves(start, result)

  (room, clusters) = (Set.of(start.gaps()), start.in_crate())
  var options = List<Placement>()
  for at, cluster in clusters {
    invariant every move: Placement {
      if start.has_room_for(move) and clusters[..at].has(move.cluster) {
        any option in options { is_same_move(option, move) }
      }
    }

    options.append(moves_of(start, cluster, room))
  }

  options
}

fn moves_of(start: Stack, cluster: Int, room: Set<Point>) -> List<Placement> {
  proved require 0 <= cluster < start.crate.size and not start.placed.has(cluster)
  proved require every point: Point { room.has(point) == start.has_gap_at(point) }
  claim every option in result { start.has_room_for(option) }
  claim every move: Placement {
    if start.has_room_for(move) and move.cluster == cluster {
      any option in result { is_same_move(option, move) }
    }
  }

  fits.anywhere(start.crate[cluster], room).map(oranges => Placement { cluster, oranges })
}

fn rows_for(options: [Placement], gaps: [Point], clusters: [Int]) -> List<List<Int>> {
  proved require has_no_repeats(gaps) and has_no_repeats(clusters)
  claim result.size == options.size
  claim every at in 0..options.size { is_row_of(result[at], options[at], gaps, clusters) }

  var columns = Map<Point, Int>()
  for column, gap in gaps { columns[gap] = column }

  options.map(option => row_for(option, gaps, clusters, columns))
}

fn row_for(
  option: Placement,
  gaps: [Point],
  clusters: [Int],
  columns: Map<Point, Int>,
) -> List<Int> {
  proved require has_no_repeats(gaps) and has_no_repeats(clusters)
  proved require every point, at in columns { 0 <= at < gaps.size and gaps[at] == point }
  claim is_row_of(result, option, gaps, clusters)

  filled = option.oranges.map(orange => columns.get(orange) else panic("a spot is made of gaps"))
  filled + [gaps.size + (clusters.find(option.cluster) else panic("it's from the crate"))]
}

pub fn Search.advance(edit self, effort: Int) {
  claim identical(@start, old @start)

  @cover.advance(effort)
}

pub fn Search.verdict(self, is_out_of_time: Bool) -> Verdict {
  claim if result is :can_finish(found) {
    found.contains(@start) and found.finished.finishes(@start)
  }

  // It never says that a stack can't be finished if there's any way to finish it.
  claim if result is :cannot_finish { @start.is_dead_end() }

  // Running out of time is never taken for an answer, and never left unsaid.
  claim (result is :cannot_finish) == (@cover.outcome is :exhausted)
  claim (result is :unknown) == (@cover.outcome is :unfinished and is_out_of_time)
  claim (result is :checking) == (@cover.outcome is :unfinished and not is_out_of_time)

  match @cover.outcome {
    :unfinished => if is_out_of_time { :unknown } else { :checking }
    :exhausted => :cannot_finish
    :found(rows) => {
      found = Solution.complete(@start, rows.map(row => @options[row]))
      :can_finish(found else panic("the search broke a rule of the stack"))
    }
  }
}

// The gaps that no cluster in the crate can reach, at any angle.
pub fn Search.unreachable_gaps(self) -> List<Point> {
  claim every point: Point { result.has(point) == @start.is_out_of_reach(point) }

  @start.gaps().filter(gap => not @options.any(option => option.oranges.has(gap)))
}
