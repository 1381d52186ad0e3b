test "room 1's door is near the top left of a wide picture" {
  expect Frame { is_turned: false }.point(Vector { x: 40.0, y: 48.0 }, 640.0) == yard.door(1)
}

test "room 1's door is near the bottom left of a tall picture" {
  expect Frame { is_turned: true }.point(Vector { x: 48.0, y: 600.0 }, 320.0) == yard.door(1)
}
