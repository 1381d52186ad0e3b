test "every set piece leaves a room to find and a place to wait" {
  piece = announcement(each(1..=12), 0)
  expect not piece.stretch.vacancies(piece.rule).is_empty()
  expect Lanes(Traffic(piece)).refuges(piece.stretch).size >= 10
}

test "improvised announcements combine rules, and are fair" {
  (number, seed) = (each(13, 16, 17, 40, 5000), each(0..6))
  made_up = announcement(number, seed)
  expect made_up.rule.steps.size == if number > 16 { 3 } else { 2 }
  expect is_fair(made_up)
}

test "each night improvises differently" {
  expect announcement(13, 1) == announcement(13, 1)
  expect Set.of(List.filled_by(10, seed => announcement(13, seed).rule)).size >= 8
}

expect announcement(1, 0).timetable == Timetable { preview: 7000, flight: 8080, bags: 3 }
expect announcement(40, 0).timetable == Timetable { preview: 8500, flight: 4500, bags: 7 }
