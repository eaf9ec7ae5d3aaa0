const columns = 6

type Bits = Int where 1 <= it < 64

fn columns_of(bits: Int) -> List<Int> {
  List.filled_by(columns, column => column).filter(column => (bits >> column) & 1 == 1)
}

// Tries with and without each row.
fn can_cover(rows: [Bits], covered: Int) -> Bool {
  first = rows.first() else return covered == 63
  (first & covered == 0 and can_cover(rows[1..], covered | first)) or can_cover(rows[1..], covered)
}

test "it finds a cover just when there is one, however often it's paused" (
  rows: List<Bits>,
  effort: u8,
) {
  var cover = Cover(columns, rows.map(bits => columns_of(bits)))
  while cover.outcome is :unfinished { cover.advance(Int(effort) + 1) }
  expect (cover.outcome is :found(_)) == can_cover(rows, 0)
  if cover.outcome is :found(chosen) {
    expect chosen.flat_map(row => columns_of(rows[row])).sorted() == [0, 1, 2, 3, 4, 5]
  }
}

test "it backs out of a dead end, and isn't exhausted until it has looked" {
  var cover = Cover(4, [[0, 1], [0, 2], [1, 3], [2, 3, 1]])
  cover.advance(1)
  expect cover.outcome == :unfinished
  cover.advance(100)
  expect cover.outcome == :found([1, 2])
}

expect Cover(0, []).outcome == :found([])
