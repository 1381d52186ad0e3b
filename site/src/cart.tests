const middle = Vector { x: 600.0, y: 224.0 }

fn roll_for(edit cart: Cart, steering: Steering, hundredths: Int) {
  for _ in 0..hundredths { cart.roll(steering, 0.01, 0.0) }
}

test "the cart slides on for about a room's width after the pushing stops" {
  var cart = Cart { position: middle }
  roll_for(edit cart, :push(Vector { x: 1.0 }), 50)
  let_go_at = cart.position.x
  roll_for(edit cart, :coast, 300)
  expect 70.0 < cart.position.x - let_go_at < 110.0
  expect cart.velocity.length() < 1.0
}

expect creeping_effort == 0.072

test "a creeping tap moves the cart 2 to 4 units, even if it's a frame long or short" {
  var cart = Cart { position: middle }
  direction = each(Vector { x: 1.0 }, Vector { x: -1.0, y: 1.0 }, Vector { y: -2.0 })
  roll_for(edit cart, :creep(direction), each(8, 10, 12))
  roll_for(edit cart, :coast, 300)
  expect 2.0 <= cart.position.distance_to(middle) <= 4.0
}

test "pushing on a slant is no faster" {
  var straight = Cart { position: middle }, slanting = Cart { position: middle }
  roll_for(edit straight, :push(Vector { x: 1.0 }), 30)
  roll_for(edit slanting, :push(Vector { x: 1.0, y: 1.0 }), 30)
  expect straight.velocity.length().is_near(slanting.velocity.length(), 0.001)
}

test "the cart comes to rest where it's led" {
  var cart = Cart { position: middle }
  target = Vector { x: 200.0, y: 60.0 }
  roll_for(edit cart, :toward(target), 250)
  expect cart.position.distance_to(target) < 1.0
}

test "the cart never leaves the courtyard" (targets: List<(i16, i16)>) {
  var cart = Cart { position: middle }
  for (x, y) in targets {
    roll_for(edit cart, :toward(Vector { x: F64(x), y: F64(y) }), 80)
    expect 13.0 <= cart.position.x <= 1187.0 and 13.0 <= cart.position.y <= 435.0
  }
}
