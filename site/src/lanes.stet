// The ground that guests will cross, and the gaps that nobody will.
import ./arc { Arc, outline_error }
import ./cart
import ./step { Room }
import ./stretch { Journey, Stretch }
import ./traffic { guest_radius }
import ./vector { Vector }
import ./yard

// A cart whose center is this far from every outline can't be touched.
const clearance = guest_radius + cart.radius + outline_error

// This is the "room's width" by which the rules say that a waiting place is near a mat. After the
// last bag is in, a cart has time to go that far and knock before the doors close.
pub const longest_dash: F64 = yard.room_width

// The limit of the search for waiting places, which README.md states. Its grid is finer along the
// courtyard than across it, since the pockets between doors are narrow.
const spacing_along = 10.0
const spacing_across = 40.0
const nearest_to_end = 40.0
const nearest_to_wall = 24.0

// A cart at a waiting place has this much to spare all round it.
pub const leeway = 3.0

pub type Lanes { outlines: List<List<Vector>> }

pub fn Lanes.new(journeys: [Journey]) -> Lanes {
  Lanes { outlines: journeys.map(journey => Arc(journey).outline()) }
}

// Whether a cart could stand at `point` for the whole move, with `spare` all round it.
pub fn Lanes.is_clear(self, point: Vector, spare: F64 = 0.0) -> Bool {
  not @outlines.any(outline => passes_within(outline, point, clearance + spare))
}

fn passes_within(outline: [Vector], point: Vector, distance: F64) -> Bool {
  for i in 1..outline.size {
    (start, end) = (outline[i - 1], outline[i])
    is_far = min(start.x, end.x) > point.x + distance or max(start.x, end.x) < point.x - distance
    if not is_far and point.distance_to_segment(start, end) < distance { return true }
  }

  false
}

// Places that nobody will cross, where a newcomer can wait without blocking a door.
pub fn Lanes.waiting_places(self, stretch: Stretch) -> List<Vector> {
  claim every place in result { yard.mat_at(place) is none and @is_clear(place, spare: 3.0) }

  rows = grid_lines(yard.depth, nearest_to_wall, spacing_across)
  var found = List<Vector>()
  for x in grid_lines(yard.stretch_width, nearest_to_end, spacing_along) {
    for y in rows {
      point = Vector { x: yard.left_edge(stretch) + x, y }
      if yard.mat_at(point) is none and @is_clear(point, spare: leeway) { found.push(point) }
    }
  }

  found
}

// Evenly spaced distances from 0 to `length`, which keep `margin` from both.
fn grid_lines(length: F64, margin: F64, spacing: F64) -> List<F64> {
  gaps = ((length - 2.0 * margin) / spacing).to_int_clamped()
  List.filled_by(gaps + 1, i => margin + F64(i) * spacing)
}

pub fn is_dash_away(place: Vector, room: Room) -> Bool {
  place.distance_to(yard.mat_middle(room)) <= longest_dash
}

pub fn is_any_dash_away(places: [Vector], rooms: [Room]) -> Bool {
  places.any(place => rooms.any(room => is_dash_away(place, room)))
}
