type NearRoom = Int where 1 <= it <= 2000
type Thousandths = Int where 0 <= it <= 1000

test "an arc runs from inside one room to inside the other" {
  arc = Arc(Journey { from: 3, to: 6 })
  expect arc.at(0.0) == Vector { x: 120.0, y: -34.0 }
  expect arc.at(0.5).distance_to(Vector { x: 160.0, y: 224.0 }) < 0.001
  expect arc.at(1.0) == Vector { x: 200.0, y: 482.0 }
}

test "an arc stays between its two columns" (from: NearRoom, to: NearRoom, progress: Thousandths) {
  x = Arc(Journey { from, to }).at(F64(progress) / 1000.0).x
  (a, b) = (yard.door(from).x, yard.door(to).x)
  expect min(a, b) - 0.001 <= x <= max(a, b) + 0.001
}

test "an outline follows its arc" (from: NearRoom, to: NearRoom, progress: Thousandths) {
  arc = Arc(Journey { from, to })
  point = arc.at(F64(progress) / 1000.0)
  points = arc.outline()
  expect (points.size - 1).any_below(
    i => point.distance_to_segment(points[i], points[i + 1]) <= outline_error
  )
}
