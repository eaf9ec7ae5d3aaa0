// Searches for an exact cover: a choice of rows that between them have each column just once.
// It keeps its own stack of forks, so it can stop at any point and carry on in the next frame.

pub type Outcome = unfinished | found(rows: List<Int>) | exhausted

// `open_rows` don't clash with any that were chosen at earlier forks. `choices` are those among
// them that have the scarcest column, and the first `tried` of those have been taken in turn.
type Fork { open_rows: List<Int>, choices: List<Int>, tried: Int = 0 }

pub type Cover {
  rows: List<List<Int>>,
  is_covered: List<Bool>,
  forks: List<Fork> = [],
  pub readonly outcome: Outcome = :unfinished,
}

// Each row lists its columns.
pub fn Cover.new(column_count: Int, take rows: List<List<Int>>) -> Cover {
  every_row = List.filled_by(rows.size, row => row)
  var cover = Cover { rows, is_covered: List.filled(column_count, false) }
  cover.branch(every_row)
  cover
}

// Searches until there's an outcome, or it has looked at about `effort` rows.
pub fn Cover.advance(edit self, effort: Int) {
  var spent = 0
  while @outcome is :unfinished and spent < effort {
    spent += 1 + (@forks.last()?.open_rows.size else 0)
    @step()
  }
}

// Takes back the last fork's choice, and makes its next one.
fn Cover.step(edit self) {
  if @forks.is_empty() {
    @outcome = :exhausted
    return
  }

  last = @forks.size - 1
  tried = @forks[last].tried
  if tried > 0 { @mark(@forks[last].choices[tried - 1], false) }
  if tried == @forks[last].choices.size {
    _ = @forks.pop()
    return
  }

  @mark(@forks[last].choices[tried], true)
  @forks[last].tried += 1
  @branch(@forks[last].open_rows.filter(row => not @rows[row].any(column => @is_covered[column])))
}

fn Cover.mark(edit self, row: Int, is_covered: Bool) {
  for column in @rows[row] { @is_covered[column] = is_covered }
}

fn Cover.branch(edit self, take open_rows: List<Int>) {
  column = @scarcest_column(open_rows) else {
    @outcome = :found(@forks.map(fork => fork.choices[fork.tried - 1]))
    return
  }

  choices = open_rows.filter(row => @rows[row].has(column))
  @forks.push(Fork { open_rows, choices })
}

// The uncovered column that the fewest rows have. Starting there finds dead ends soonest.
fn Cover.scarcest_column(self, open_rows: [Int]) -> Int? {
  var counts = List.filled(@is_covered.size, 0)
  for row in open_rows {
    for column in @rows[row] { counts[column] += 1 }
  }

  var scarcest: Int? = none
  for column, count in counts {
    if @is_covered[column] { continue }
    if scarcest is some(best) and counts[best] <= count { continue }
    scarcest = column
  }

  scarcest
}
