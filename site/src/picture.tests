test "room 1's door is near the top left of a wide picture, with spare room on either side" {
  box = Vector { x: 840.0, y: 320.0 }
  expect Orientation { is_turned: false }.point(Vector { x: 140.0, y: 48.0 }, box) == yard.door(1)
}

test "room 1's door is near the bottom left of a tall picture, with spare room above and below" {
  box = Vector { x: 320.0, y: 700.0 }
  expect Orientation { is_turned: true }.point(Vector { x: 48.0, y: 630.0 }, box) == yard.door(1)
}
