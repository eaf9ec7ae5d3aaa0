part of search

// Why any way to finish a stack is an exact cover of the search's rows.

spec fn has_no_repeats<T: Equal>(items: [T]) -> Bool {
  every j in 0..items.size {
    every i in 0..j { items[i] != items[j] }
  }
}

// The gaps' columns come first, and then the clusters'.
spec fn is_row_of(row: [Int], option: Placement, gaps: [Point], clusters: [Int]) -> Bool {
  (every column in row { 0 <= column < gaps.size + clusters.size })
    and (every at in 0..gaps.size { row.has(at) == option.oranges.has(gaps[at]) })
    and every at in 0..clusters.size { row.has(gaps.size + at) == (clusters[at] == option.cluster) }
}

// Whether the finished stack has the option's cluster where the option puts it.
spec fn is_used_in(option: Placement, finished: Stack) -> Bool {
  finished.placed.get(option.cluster) is some(oranges)
    and fits.are_same_oranges(option.oranges, oranges)
}

spec fn option_for(cluster: Int, finished: Stack, options: [Placement]) -> Int {
  options.find_where(option => option.cluster == cluster and is_used_in(option, finished)) else -1
}

proof fn has_option(start: Stack, finished: Stack, options: [Placement], cluster: Int) {
  require finished.finishes(start), are_the_moves(start, options)
  require 0 <= cluster < start.crate.size, not start.placed.has(cluster)

  spec at = option_for(cluster, finished, options)
  claim 0 <= at < options.size
    and options[at].cluster == cluster
    and is_used_in(options[at], finished)

  oranges = finished.placed.get(cluster) else return
  move = Placement { cluster, oranges }
  prove start.has_room_for(move)
  option = options.first_where(option => is_same_move(option, move)) else return
  prove is_used_in(option, finished)
}

// The cluster that ends up on a gap wasn't in the stack at the start.
proof fn is_filled_from_crate(start: Stack, finished: Stack, clusters: [Int], gap: Point) {
  require finished.finishes(start), start.has_gap_at(gap)
  require every cluster in 0..start.crate.size {
    start.placed.has(cluster) or clusters.has(cluster)
  }

  claim any cluster in clusters {
    finished.placed.get(cluster) is some(oranges) and oranges.has(gap)
  }

  prove every cluster, oranges in finished.placed { not oranges.has(gap) or clusters.has(cluster) }
}

proof fn a_way_to_finish_is_a_cover(
  start: Stack,
  finished: Stack,
  gaps: [Point],
  clusters: [Int],
  options: [Placement],
  rows: [List<Int>],
) {
  require finished.finishes(start), are_the_moves(start, options), has_no_repeats(clusters)
  require every gap in gaps { start.has_gap_at(gap) }
  require every cluster: Int {
    clusters.has(cluster) == (0 <= cluster < start.crate.size and not start.placed.has(cluster))
  }

  require rows.size == options.size,
    clusters.size <= Size.max_items(),
    rows.size <= Size.max_items()
  require every at in 0..options.size { is_row_of(rows[at], options[at], gaps, clusters) }
  claim any chosen: List<Int> { is_exact_cover(gaps.size + clusters.size, rows, chosen) }

  chosen = clusters.map(cluster => option_for(cluster, finished, options))
  prove every at in 0..clusters.size {
    0 <= chosen[at] < options.size
      and options[chosen[at]].cluster == clusters[at]
      and is_used_in(options[chosen[at]], finished)
  } by {
    has_option(start, finished, options, clusters[at])
  }

  prove every gap in gaps {
    any cluster in clusters {
      finished.placed.get(cluster) is some(oranges) and oranges.has(gap)
    }
  } by {
    is_filled_from_crate(start, finished, clusters, gap)
  }

  choices_cover(finished, gaps, clusters, options, rows, chosen)
}

proof fn choices_cover(
  finished: Stack,
  gaps: [Point],
  clusters: [Int],
  options: [Placement],
  rows: [List<Int>],
  chosen: [Int],
) {
  require rows.size == options.size, chosen.size == clusters.size, has_no_repeats(clusters)
  require every at in 0..options.size { is_row_of(rows[at], options[at], gaps, clusters) }
  require every at in 0..clusters.size {
    0 <= chosen[at] < options.size
      and options[chosen[at]].cluster == clusters[at]
      and is_used_in(options[chosen[at]], finished)
  }

  require every gap in gaps {
    any cluster in clusters {
      finished.placed.get(cluster) is some(oranges) and oranges.has(gap)
    }
  }

  claim is_exact_cover(gaps.size + clusters.size, rows, chosen)

  prove every column in 0..gaps.size + clusters.size {
    any row in chosen { rows[row].has(column) }
  } by {
    at = if column >= gaps.size {
      column - gaps.size
    } else {
      clusters.find_where(
        cluster => finished.placed.get(cluster) is some(oranges) and oranges.has(gaps[column])
      ) else 0
    }

    prove rows[chosen[at]].has(column)
  }

  prove every i in 0..chosen.size {
    every j in 0..chosen.size {
      i == j or every column in rows[chosen[i]] { not rows[chosen[j]].has(column) }
    }
  } by {
    if i != j {
      never_clash(
        finished,
        gaps,
        clusters,
        options[chosen[i]],
        rows[chosen[i]],
        options[chosen[j]],
        rows[chosen[j]],
      )
    }
  }
}

proof fn never_clash(
  finished: Stack,
  gaps: [Point],
  clusters: [Int],
  a: Placement,
  a_row: [Int],
  b: Placement,
  b_row: [Int],
) {
  require is_used_in(a, finished), is_used_in(b, finished), a.cluster != b.cluster
  require is_row_of(a_row, a, gaps, clusters), is_row_of(b_row, b, gaps, clusters)
  claim every column in a_row { not b_row.has(column) }
}
