// Searches for an exact cover: a choice of rows that between them have each column just once.
// It keeps its own stack of forks, so it can stop at any point and carry on in the next frame.

pub type Outcome = unfinished | found(rows: List<Int>) | exhausted

// The rows that were chosen at earlier forks cover some columns, and `open_rows` don't clash with
// them. `choices` are the open rows that have the scarcest column, and the first `tried` of those
// have been taken in turn.
type Fork { is_covered: List<Bool>, open_rows: List<Int>, choices: List<Int>, tried: Int = 0 }

pub type Cover {
  pub readonly column_count: Int,
  pub readonly rows: List<List<Int>>,
  forks: List<Fork>,
  pub readonly outcome: Outcome,
}
  // It's exhausted only if there's no exact cover, wherever it has been paused.
  claim if @outcome is :exhausted {
    every chosen: List<Int> { not is_exact_cover(@column_count, @rows, chosen) }
  }
  // That's because it passes none by.
  claim if @outcome is :unfinished {
    every chosen: List<Int> {
      if is_exact_cover(@column_count, @rows, chosen) {
        any fork in @forks { lies_ahead(@rows, fork, chosen) }
      }
    }
  }
  claim every fork in @forks { fork.is_covered.size == @column_count }

pub spec fn is_exact_cover(column_count: Int, rows: [List<Int>], chosen: [Int]) -> Bool {
  (every row in chosen {
    0 <= row < rows.size and every column in rows[row] { 0 <= column < column_count }
  })
    and (every column in 0..column_count {
      any row in chosen { rows[row].has(column) }
    })
    and every a in chosen {
      every b in chosen {
        a == b or every column in rows[a] { not rows[b].has(column) }
      }
    }
}

// Whether each chosen row is either open and untouched, or else already covered.
spec fn is_on_course(
  rows: [List<Int>],
  is_covered: [Bool],
  open_rows: [Int],
  chosen: [Int],
) -> Bool {
  every row in chosen {
    0 <= row < rows.size and every column in rows[row] {
      0 <= column < is_covered.size and is_covered[column] != open_rows.has(row)
    }
  }
}

// Whether one of the choices that this fork has yet to try leads to these rows.
spec fn lies_ahead(rows: [List<Int>], fork: Fork, chosen: [Int]) -> Bool {
  is_on_course(rows, fork.is_covered, fork.open_rows, chosen)
    and any at in 0..fork.choices.size { at >= fork.tried and chosen.has(fork.choices[at]) }
}

// Each row lists its columns.
pub fn Cover.new(column_count: Int, take rows: List<List<Int>>) -> Cover {
  claim result.column_count == column_count and result.rows == old rows

  every_row = List.filled_by(rows.size, row => row)
  prove every row in 0..rows.size { every_row[row] == row and every_row.has(row) }
  first = branch(rows, List.filled(column_count, false), every_row)
    else return Cover { column_count, rows, forks: [], outcome: :found([]) }
  Cover { column_count, rows, forks: [first], outcome: :unfinished }
}

// Searches until there's an outcome, or it has looked at about `effort` rows.
pub fn Cover.advance(edit self, effort: Int) {
  claim @column_count == old @column_count and identical(@rows, old @rows)

  var spent = 0
  while @outcome is :unfinished and spent < effort {
    spent += 1 + (@forks.last()?.open_rows.size else 0)
    @step()
  }
}

// Makes the last fork's next choice, or backs out of it if it has none left.
fn Cover.step(edit self) {
  proved require @outcome is :unfinished
  claim @column_count == old @column_count and identical(@rows, old @rows)

  if @forks.is_empty() {
    @outcome = :exhausted
    return
  }

  last = @forks.size - 1
  if @forks[last].tried == @forks[last].choices.size {
    _ = @forks.pop()
    return
  }

  next = @forks[last].choose(@rows, @forks[last].choices[@forks[last].tried])
  @forks[last].tried += 1
  match next {
    some(fork) => @forks.push(fork)
    none => @outcome = :found(@forks.map(fork => fork.choices[fork.tried - 1]))
  }
}

// The fork that comes after choosing this row, unless that covers every column.
fn Fork.choose(self, rows: [List<Int>], choice: Int) -> Fork? {
  claim if result is some(next) {
    next.is_covered.size == @is_covered.size and every chosen: List<Int> {
      if is_exact_cover(@is_covered.size, rows, chosen)
          and is_on_course(rows, @is_covered, @open_rows, chosen)
          and chosen.has(choice) {
        lies_ahead(rows, next, chosen)
      }
    }
  }

  var is_covered = copy @is_covered
  for at, column in rows[choice] {
    invariant is_covered.size == @is_covered.size and every other in 0..is_covered.size {
      is_covered[other] == (@is_covered[other] or rows[choice][..at].has(other))
    }

    is_covered[column] = true
  }

  open_rows = @open_rows.filter(row => not rows[row].any(column => is_covered[column]))
  branch(rows, is_covered, open_rows)
}

fn branch(rows: [List<Int>], take is_covered: List<Bool>, take open_rows: List<Int>) -> Fork? {
  claim if result is some(fork) {
    fork.is_covered.size == (old is_covered).size and every chosen: List<Int> {
      if is_exact_cover((old is_covered).size, rows, chosen)
          and is_on_course(rows, old is_covered, old open_rows, chosen) {
        lies_ahead(rows, fork, chosen)
      }
    }
  }

  column = try scarcest_column(rows, is_covered, open_rows)
  choices = open_rows.filter(row => rows[row].has(column))
  Fork { is_covered, open_rows, choices }
}

// The uncovered column that the fewest rows have. Starting there finds dead ends soonest.
fn scarcest_column(rows: [List<Int>], is_covered: [Bool], open_rows: [Int]) -> Int? {
  claim if result is some(column) { 0 <= column < is_covered.size and not is_covered[column] }

  var counts = List.filled(is_covered.size, 0)
  for row in open_rows {
    for column in rows[row] { counts[column] += 1 }
  }

  var scarcest: Int? = none
  for column, count in counts {
    if is_covered[column] { continue }
    if scarcest is some(best) and counts[best] <= count { continue }
    scarcest = column
  }

  scarcest
}
