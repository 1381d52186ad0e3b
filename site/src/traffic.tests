import ./rule { Rule }
import ./stretch { Stretch }
import ./timetable { Timetable }

fn doubling() -> Traffic {
  timetable = Timetable { preview: 5000, flight: 7000, bags: 3 }
  Traffic(Announcement { rule: Rule { steps: [:double] }, stretch: Stretch {}, timetable })
}

test "all the guests set off at once, and their bags follow" {
  traffic = doubling()
  counts = [5000, 5001, 5501, 8000, 12_000, 13_500].map(clock => traffic.travelers(clock).size)
  expect counts == [0, 32, 64, 128, 96, 0]
}

test "the guest from room 3 is halfway to room 6 in the middle of the move" {
  halfway = Vector { x: 160.0, y: 224.0 }
  met = doubling().touching(halfway, 1.0, 8500) else panic("nobody is there")
  expect met.journey == Journey { from: 3, to: 6 } and met.place == 0
  expect doubling().touching(halfway, 1.0, 6000) is none
}

test "a guest reaches 14 from their center, and a bag 8" {
  // At these times the guest from room 1, and then their last bag, is in the middle of the yard.
  (clock, place, reach) = each((8500, 0, 14.0), (10_000, 3, 8.0))
  beside = Vector { x: 40.0 - reach - 13.0, y: 224.0 }
  expect doubling().touching(beside, 13.1, clock)?.place == place
  expect doubling().touching(beside, 12.9, clock) is none
}
