import ./announcement { Announcement }
import ./rule { Rule }
import ./step { Step }
import ./timetable { Timetable }
import ./traffic { Traffic }

const no_bags = Timetable { preview: 4000, flight: 7000, bags: 0 }

type Across = Int where 0 <= it <= 1200
type Down = Int where 0 <= it <= 448

fn traffic_for(steps: List<Step>, stretch: Stretch = Stretch {}) -> Traffic {
  Traffic(Announcement { rule: Rule { steps }, stretch, timetable: no_bags })
}

pub fn waiting_places_of(announcement: Announcement) -> List<Vector> {
  stretch = announcement.stretch
  Lanes(stretch.journeys(announcement.rule)).waiting_places(stretch)
}

test "when only the far rooms move, only the near end is clear" {
  lanes = Lanes(traffic_for([:make_way(17, 1)]).journeys)
  expect lanes.is_clear(Vector { x: 650.0, y: 224.0 })
  expect not lanes.is_clear(Vector { x: 660.0, y: 224.0 })
}

test "a cart in a clear place is never touched" (
  a: Step,
  b: Step,
  stretch: Stretch,
  x: Across,
  y: Down,
) {
  traffic = traffic_for([a, b], stretch: stretch)
  point = Vector { x: yard.left_edge(stretch) + F64(x), y: F64(y) }
  if not Lanes(traffic.journeys).is_clear(point) { return }
  for clock in 4000..11_000 by 40 { expect traffic.touching(point, cart.radius, clock) is none }
}

test "with nobody in the way, the search reaches the limits that README.md states" {
  places = Lanes([]).waiting_places(Stretch {})
  expect places.filter(it => it.y == 224.0).map(it => it.x)
    == List.filled_by(113, i => 40.0 + 10.0 * F64(i))
  expect places.filter(it => it.x == 80.0).map(it => it.y)
    == List.filled_by(11, i => 24.0 + 40.0 * F64(i))
}

test "nobody crosses a waiting place" {
  traffic = traffic_for([each(Step.double, Step.triple, Step.halve_fours, Step.add(1))])
  waiting_places = Lanes(traffic.journeys).waiting_places(Stretch {})
  expect waiting_places.size >= 10
  for clock in 4000..11_000 by 100 {
    for traveler in traffic.travelers(clock) {
      place = traveler.position()
      expect waiting_places.all(point => point.distance_to(place) > 27.0)
    }
  }
}

test "every segment of an outline counts, from the first to the last" {
  outline = List.filled_by(4, i => Vector { x: 100.0 * F64(i) })
  x = each(50.0, 150.0, 250.0)
  expect passes_within(outline, Vector { x, y: 27.0 }, 28.0)
  expect not passes_within(outline, Vector { x, y: 29.0 }, 28.0)
}
