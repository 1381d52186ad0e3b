fn doubling() -> Traffic {
  timetable = Timetable { preview: 5000, flight: 7000, bags: 3 }
  Traffic(Announcement { rule: Rule { steps: [:double] }, stretch: Stretch {}, timetable })
}

test "all the guests set off at once, and their bags follow" {
  traffic = doubling()
  counts = [5000, 5001, 5501, 8000, 12_000, 13_500].map(clock => traffic.travelers(clock).size)
  expect counts == [0, 32, 64, 128, 96, 0]
}

test "the guest from room 3 is halfway to room 6 in the middle of the move" {
  halfway = Vector { x: 160.0, y: 224.0 }
  met = doubling().touching(halfway, 1.0, 8500) else panic("nobody is there")
  expect met.journey == Journey { from: 3, to: 6 } and met.place == 0
  expect doubling().touching(halfway, 1.0, 6000) is none
}
