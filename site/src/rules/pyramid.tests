fn layer_sizes(pyramid: Pyramid) -> List<Int> {
  List.filled_by(
    pyramid.layers,
    layer => pyramid.positions.count(p => pyramid.layer_of(p) == layer),
  )
}

expect layer_sizes(Pyramid(:triangular, 6)) == [21, 15, 10, 6, 3, 1]
expect layer_sizes(Pyramid(:square, 5)) == [25, 16, 9, 4, 1]

test "no two positions are closer than touching oranges" {
  positions = Pyramid(each(Base.triangular, Base.square), each(1..=6)).positions
  for i, a in positions {
    for b in positions[..i] { expect a.squared_distance(b) >= lattice.touching }
  }
}

test "each orange above the bottom layer rests on three others, or on four in a square pyramid" {
  (base, supports) = each((Base.triangular, 3), (Base.square, 4))
  pyramid = Pyramid(base, 5)
  for upper in pyramid.positions {
    below = pyramid.positions.count(lower => pyramid.rests_on(upper, lower))
    expect below == (if pyramid.layer_of(upper) == 0 { 0 } else { supports })
  }
}

test "a layer's corners are in that layer, a whole edge apart" {
  pyramid = Pyramid(each(Base.triangular, Base.square), 4)
  corners = pyramid.corners(1)
  for i, corner in corners {
    expect pyramid.positions.has(corner) and pyramid.layer_of(corner) == 1
    expect corner.squared_distance(corners[(i + 1) % corners.size]) == 4 * lattice.touching
  }
}
