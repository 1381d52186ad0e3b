type NearRoom = Int where 1 <= it <= 2000
type Thousandths = Int where 0 <= it <= 1000

test "an arc runs from inside one room to inside the other" {
  arc = Arc(Journey { from: 3, to: 6 })
  expect arc.at(0.0) == Vector { x: 120.0, y: -34.0 }
  expect arc.at(0.5).distance_to(Vector { x: 160.0, y: 224.0 }) < 0.001
  expect arc.at(1.0) == Vector { x: 200.0, y: 482.0 }
}

test "an arc stays between its two columns" (from: NearRoom, to: NearRoom, progress: Thousandths) {
  x = Arc(Journey { from, to }).at(F64(progress) / 1000.0).x
  (a, b) = (yard.door(from).x, yard.door(to).x)
  expect min(a, b) - 0.001 <= x <= max(a, b) + 0.001
}

// Journeys of every length up to 2,000 rooms, in both directions, from both walls. The longest on
// the page is from 62 to 1674.
fn every_shape() -> List<Journey> {
  List.filled_by(2000, i => i + 3).flat_map(far => {
    [1, 2].flat_map(near => [Journey { from: near, to: far }, Journey { from: far, to: near }])
  })
}

// Where an arc crosses the wall between the middle of the way and `indoors`, which is 0 or 1.
fn wall_crossing(arc: Arc, indoors: F64) -> Vector {
  var inner = indoors, outer = 0.5
  for _ in 0..30 {
    middle = (inner + outer) / 2.0
    if 0.0 <= arc.at(middle).y <= yard.depth { outer = middle } else { inner = middle }
  }

  arc.at(outer)
}

fn uses_both_doors(journey: Journey) -> Bool {
  [(journey.from, 0.0), (journey.to, 1.0)].all(((room, indoors)) => {
    wall_crossing(Arc(journey), indoors).distance_to(yard.door(room)) <= yard.door_width / 2.0
  })
}

fn has_arrow_on_mat(journey: Journey) -> Bool {
  arc = Arc(journey)
  arrow = arc.at(arc.progress_at_mat())
  yard.mat_at(arrow) == journey.to and 0.0 < arrow.y < yard.depth
}

test "every guest leaves by their own door, and goes in at their new one" {
  expect every_shape().filter(journey => not uses_both_doors(journey)) == []
}

test "every arrowhead is in the courtyard, on the mat of its guest's new room" {
  expect every_shape().filter(journey => not has_arrow_on_mat(journey)) == []
}

test "an outline follows its arc" (from: NearRoom, to: NearRoom, progress: Thousandths) {
  arc = Arc(Journey { from, to })
  point = arc.at(F64(progress) / 1000.0)
  points = arc.outline()
  expect (points.size - 1).any_below(
    i => point.distance_to_segment(points[i], points[i + 1]) <= outline_error
  )
}
