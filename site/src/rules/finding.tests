import ./display { Display }
import ./fits

fn finding_for(pile: Stack, effort: Int = 10_000_000) -> Finding {
  var looking = Search(pile)
  looking.advance(effort)
  Finding.so_far(looking, true)
}

test "what was found of one stack says nothing of the next, whatever the verdict was" {
  empty = Display.basket.empty_stack()
  for oranges in fits.anywhere(empty.crate[0], Set.of(empty.gaps())) {
    var moved = copy empty
    expect moved.place(Placement { cluster: 0, oranges })
    for effort in [0, 10_000_000] {
      expect finding_for(moved, effort: effort).on(moved).0 is not :checking
      expect finding_for(moved, effort: effort).on(empty) == (:checking, [])
      expect finding_for(empty, effort: effort).on(moved) == (:checking, [])
    }
  }
}

test "looking longer reopens only a search that ran out of time" {
  empty = Display.basket.empty_stack()
  var unsure = finding_for(empty, effort: 0), sure = finding_for(empty)
  expect unsure.on(empty).0 is :unknown
  unsure.look_longer()
  sure.look_longer()
  expect unsure.on(empty).0 is :checking and sure.on(empty).0 is :can_finish(_)
}
