expect door(1) == Vector { x: 40.0, y: 0.0 }
expect door(2) == Vector { x: 40.0, y: 448.0 }
expect door(7) == Vector { x: 280.0, y: 0.0 }

test "each door has its own mat, with bare paving between them" {
  room: Room = each(1..=60)
  expect mat_at(out_from(room, 20.0)) == room
  expect mat_at(out_from(room, 50.0)) is none
  expect mat_at(out_from(room, 20.0) + Vector { x: 30.0 }) is none
}

test "a mat is 48 wide and 44 deep" {
  (room, side) = (each(1..=60), each(-1.0, 1.0))
  expect mat_at(out_from(room, 44.0) + Vector { x: side * 24.0 }) == room
  expect mat_at(out_from(room, 44.0) + Vector { x: side * 24.1 }) is none
  expect mat_at(out_from(room, 44.1)) is none
}
