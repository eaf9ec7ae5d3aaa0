import ./display { Display }
import ./pyramid { Base, Pyramid }
import ./stack { Placement, Stack }

expect distinct_angles(:row_4).size == 6
expect distinct_angles(:hook_3).size == 8
expect distinct_angles(:hook_4).size == 48

test "a row of three fits along the six edges of the smallest pyramid" {
  expect anywhere(:row_3, Set.of(Display.counter.empty_stack().gaps())).size == 6
}

// This knows nothing of angles. It tries every path through touching positions, and asks the stack.
fn accepted_spots(empty: Stack, path: Spot) -> List<Spot> {
  if path.size == empty.crate[0].pegs.size {
    return if empty.accepts(Placement { cluster: 0, oranges: path }) { [path.sorted()] } else { [] }
  }

  next = empty.pyramid.positions.filter(point => {
    not path.has(point) and (path.is_empty() or path[path.size - 1].squared_distance(point) == 2)
  })

  next.flat_map(point => accepted_spots(empty, path + [point]))
}

test "the spots that are found are just those that the stack accepts" {
  form = Shape.all[each(0..19)]
  empty = Stack(Pyramid(each(Base.triangular, Base.square), 4), [form])
  found = anywhere(form, Set.of(empty.gaps()))
  expect found.map(spot => spot.sorted()).sorted()
    == Set.of(accepted_spots(empty, [])).keys().sorted()
  for spot in found {
    expect empty.accepts(Placement { cluster: 0, oranges: spot })
    expect angle_at(form, spot)?.lay(form.pegs, spot[0]) == spot
  }
}
