import ../rules/display { Display }

fn dragged(right: i8, down: i8, spread: F64) -> Camera {
  var camera = Camera { spread }
  camera.orbit(F64(right) / 20.0, F64(down) / 100.0)
  camera
}

test "every orange is on the canvas, from any side" (shown: Display, right: i8, down: i8) {
  (width, height) = each((900.0, 560.0), (320.0, 400.0))
  stand = shown.empty_stack().pyramid
  lens = Lens(stand, dragged(right, down, each(0.0, 1.0)), width, height)
  for dot in stand.positions.map(point => lens.see(point)) {
    expect lens.radius() < dot.x < width - lens.radius()
    expect lens.radius() < dot.y < height - lens.radius()
  }
}

test "in the exploded view no layer hides any of another" (shown: Display, right: i8, down: i8) {
  stand = shown.empty_stack().pyramid
  lens = Lens(stand, dragged(right, down, 1.0), 900.0, 560.0)
  seen = stand.positions.map(point => (stand.layer_of(point), lens.see(point)))
  for (upper_layer, upper) in seen {
    for (lower_layer, lower) in seen {
      if upper_layer > lower_layer { expect lower.distance(upper) > 2.0 * lens.radius() }
    }
  }
}
