// The ground that guests will cross, and the gaps that nobody will.
import ./arc { Arc, outline_error }
import ./cart
import ./step { Room }
import ./stretch { Journey, Stretch }
import ./traffic { guest_radius }
import ./vector { Vector }
import ./yard

// A cart whose center is this far from every outline can't be touched.
const clearance = guest_radius + cart.radius + outline_error

// After the last bag is in, a cart has time to go this far and knock before the doors close.
pub const longest_dash = 80.0

pub type Lanes { outlines: List<List<Vector>> }

pub fn Lanes.new(journeys: [Journey]) -> Lanes {
  Lanes { outlines: journeys.map(journey => Arc(journey).outline()) }
}

// Whether a cart could stand at `point` for the whole move, with `spare` room all round it.
pub fn Lanes.is_clear(self, point: Vector, spare: F64 = 0.0) -> Bool {
  not @outlines.any(outline => passes_within(outline, point, clearance + spare))
}

fn passes_within(outline: [Vector], point: Vector, distance: F64) -> Bool {
  for i in 1..outline.size {
    (start, end) = (outline[i - 1], outline[i])
    is_far = min(start.x, end.x) > point.x + distance or max(start.x, end.x) < point.x - distance
    if not is_far and point.distance_to_segment(start, end) < distance { return true }
  }

  false
}

// Places that nobody will cross, where a newcomer can wait without blocking a door.
pub fn Lanes.waiting_places(self, stretch: Stretch) -> List<Vector> {
  claim every place in result { yard.mat_at(place) is none and @is_clear(place, spare: 3.0) }

  // The pockets between doors are narrow, so this looks more closely along the walls than across.
  spacing = 10.0
  var found = List<Vector>()
  for column in 4..=(yard.stretch_width / spacing).to_int_clamped() - 4 {
    for row in 0..=10 {
      point = Vector {
        x: yard.left_edge(stretch) + F64(column) * spacing,
        y: 24.0 + F64(row) * 40.0,
      }

      if yard.mat_at(point) is none and @is_clear(point, spare: 3.0) { found.push(point) }
    }
  }

  found
}

pub fn is_dash_away(place: Vector, room: Room) -> Bool {
  place.distance_to(yard.mat_middle(room)) <= longest_dash
}

pub fn is_any_dash_away(places: [Vector], rooms: [Room]) -> Bool {
  places.any(place => rooms.any(room => is_dash_away(place, room)))
}
