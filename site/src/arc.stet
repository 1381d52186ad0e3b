// The curve that a guest sails along. The preview and the move both take it from here.
import ./stretch { Journey }
import ./vector { Vector }
import ./yard

// Guests set off from inside their rooms, so they can be seen coming.
const start_inside = 34.0

// A journey that's longer than this bends so soon that it would miss the doorway from that far in.
const long_span = 3600.0

// An arc's outline strays from it by no more than this.
pub const outline_error = 1.0

// A cubic Bézier curve that leaves one door and enters another, at right angles to the wall.
pub data Arc { start: Vector, pull_out: Vector, pull_in: Vector, end: Vector }

pub fn Arc.new(journey: Journey) -> Arc {
  reach = reach_of(journey)
  inside = start_inside * long_span / max(span_of(journey), long_span)
  Arc {
    start: yard.out_from(journey.from, -inside),
    pull_out: yard.out_from(journey.from, reach),
    pull_in: yard.out_from(journey.to, reach),
    end: yard.out_from(journey.to, -inside),
  }
}

fn span_of(journey: Journey) -> F64 { (yard.door(journey.to).x - yard.door(journey.from).x).abs() }

// Along one wall, a longer journey swings further out, so that the arcs nest. None swings as far as
// the opposite doors.
fn reach_of(journey: Journey) -> F64 {
  if yard.is_odd(journey.from) != yard.is_odd(journey.to) { return yard.depth * 0.6 }
  span = span_of(journey)
  80.0 + 460.0 * span / (span + 600.0)
}

// `progress` runs from 0 at the start to 1 at the end.
pub fn Arc.at(self, progress: F64) -> Vector {
  (done, left) = (progress, 1.0 - progress)
  @start * (left * left * left)
    + @pull_out * (3.0 * left * left * done)
    + @pull_in * (3.0 * left * done * done)
    + @end * (done * done * done)
}

pub fn Arc.direction_at(self, progress: F64) -> Vector {
  (done, left) = (progress, 1.0 - progress)
  (@pull_out - @start) * (left * left)
    + (@pull_in - @pull_out) * (2.0 * left * done)
    + (@end - @pull_in) * (done * done)
}

// This much of the way along, the arc is over the mat of the room that it ends in.
pub fn Arc.progress_at_mat(self) -> F64 {
  at_middle = 19.0 / @pull_in.distance_to(@end)

  // A long arc comes in over the mat's side. With a share s of the way to go, it's at most 3s² of
  // its span from the door.
  span = (@end.x - @start.x).abs()
  at_side = ((yard.mat_width / 2.0 - 2.0) / (3.0 * max(span, 1.0))).sqrt()
  1.0 - min(at_middle, at_side)
}

// Points along the arc, close enough together to be joined by straight lines. Wang's formula gives
// how many it takes.
pub fn Arc.outline(self) -> List<Vector> {
  bend = max(
    (@start - @pull_out * 2.0 + @pull_in).length(),
    (@pull_out - @pull_in * 2.0 + @end).length(),
  )
  segments = (0.75 * bend / outline_error).sqrt().ceil().to_int_clamped(1, 10_000)
  List.filled_by(segments + 1, i => @at(F64(i) / F64(segments)))
}
