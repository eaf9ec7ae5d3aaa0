// Checks whether the clusters in the crate can finish a stack.
import ./cover { Cover }
import ./fits
import ./lattice { Point }
import ./solution { Solution }
import ./stack { Placement, Stack }

pub type Verdict = checking | can_finish(Solution) | cannot_finish | unknown

// The cover has a row for each option, and a column for each gap and each cluster in the crate.
pub type Search { pub readonly start: Stack, options: List<Placement>, cover: Cover }

pub fn Search.new(start: Stack) -> Search {
  (gaps, clusters) = (start.gaps(), start.in_crate())
  room = Set.of(gaps)
  var columns = Map<Point, Int>()
  for column, gap in gaps { columns[gap] = column }

  var options = List<Placement>(), rows = List<List<Int>>()
  for index, cluster in clusters {
    for oranges in fits.anywhere(start.crate[cluster], room) {
      filled = oranges.map(orange => columns.get(orange) else panic("a spot is made of gaps"))
      rows.push(filled + [gaps.size + index])
      options.push(Placement { cluster, oranges })
    }
  }

  Search { start, options, cover: Cover(gaps.size + clusters.size, rows) }
}

pub fn Search.advance(edit self, effort: Int) { @cover.advance(effort) }

pub fn Search.verdict(self, is_out_of_time: Bool) -> Verdict {
  claim if result is :can_finish(found) { found.contains(@start) }

  // Running out of time is never taken for an answer, and never left unsaid.
  claim (result is :cannot_finish) == (@cover.outcome is :exhausted)
  claim (result is :unknown) == (@cover.outcome is :unfinished and is_out_of_time)
  claim (result is :checking) == (@cover.outcome is :unfinished and not is_out_of_time)

  match @cover.outcome {
    :unfinished => if is_out_of_time { :unknown } else { :checking }
    :exhausted => :cannot_finish
    :found(rows) => {
      found = Solution.complete(@start, rows.map(row => @options[row]))
      :can_finish(found else panic("the search broke a rule of the stack"))
    }
  }
}

// The gaps that no cluster in the crate can reach, at any angle.
pub fn Search.unreachable_gaps(self) -> List<Point> {
  @start.gaps().filter(gap => not @options.any(option => option.oranges.has(gap)))
}
