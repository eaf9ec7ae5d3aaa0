import ./display { Display }

// The counter's crate has a row of three, a bend of three and a zigzag of four.
const row = 0
const bend = 1
const zigzag = 2

// This edge runs from the top of the pyramid to a corner of its base.
const edge: List<Point> = [Point(0, 0, 0), Point(-1, -1, 0), Point(-2, -2, 0)]

fn with_leaning_row() -> Stack {
  var stack = Display.counter.empty_stack()
  expect stack.place(Placement { cluster: row, oranges: edge })
  stack
}

test "a row can lean through all three layers, and buries the gaps under it" {
  stack = with_leaning_row()
  expect stack.gaps().size == 7 and stack.in_crate() == [bend, zigzag]
  expect stack.buried_gaps()
    == [Point(-2, -1, -1), Point(-1, -2, -1), Point(-1, 0, -1), Point(0, -1, -1)]
  expect not stack.is_finished()
}

test "a cluster is refused if it's bent, stretched, short, outside or not in the crate" {
  var stack = Display.counter.empty_stack()
  (cluster, oranges): (Int, List<Point>) = each(
    (row, [Point(0, 0, 0), Point(-1, -1, 0), Point(-2, -1, -1)]),
    (row, [Point(0, 0, 0), Point(-2, -2, 0), Point(-1, -1, 0)]),
    (row, [Point(0, 0, 0), Point(-1, -1, 0)]),
    (row, [Point(1, 1, 0), Point(0, 0, 0), Point(-1, -1, 0)]),
    (row, [Point(Int.max_value(), 0, 0), Point(0, 0, 0), Point(-1, -1, 0)]),
    (bend, edge),
    (3, edge),
    (-1, edge),
  )
  expect not stack.place(Placement { cluster, oranges })
  expect stack.placed.size == 0
}

test "a position is refused while it's taken, and accepted once it's free" {
  var stack = with_leaning_row()
  crossing = Placement {
    cluster: bend,
    oranges: [Point(0, 0, 0), Point(-1, -1, 0), Point(-2, -1, -1)],
  }

  expect not stack.place(crossing)
  expect stack.lift(row) == edge and stack.lift(row) is none
  expect stack.place(crossing)
}

test "a cluster can't be in two places" {
  var stack = with_leaning_row()
  back_edge: List<Point> = [Point(-2, 0, -2), Point(-1, -1, -2), Point(0, -2, -2)]
  expect not stack.place(Placement { cluster: row, oranges: back_edge })
  _ = stack.lift(row)
  expect stack.place(Placement { cluster: row, oranges: back_edge })
}
