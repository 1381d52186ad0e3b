// When each part of an announcement happens. Times are in milliseconds since it was made.

pub const shortest_preview = 4000
const a_minute = 60_000

// After the last bag is in, there's a moment left to reach a door.
const last_call = 1200
const curtain_call = 2200

pub type Phase =
  | preview  // The paths are shown, and nobody has moved.
  | leaving  // The guests are on their way, but their bags are still coming out.
  | open     // The vacant rooms can be taken.
  | closed   // A coach party fills the rooms that are left, so the hotel is full again.

pub type BagCount = Int where 0 <= it <= 7

pub data Timetable {
  preview: Int where shortest_preview <= it <= a_minute,
  flight: Int where 1000 <= it <= a_minute,  // Every guest takes this long, however far they go.
  bags: BagCount,                            // This many bags follow each guest.
}

fn Timetable.bag_gap(self) -> Int { @flight / 14 }

// `place` is 0 for a guest, 1 for the first bag behind them, and so on.
fn Timetable.departure(self, place: BagCount) -> Int { @preview + place * @bag_gap() }

pub fn Timetable.arrival(self) -> Int { @preview + @flight }
pub fn Timetable.opening(self) -> Int { @departure(@bags) + @bag_gap() }
pub fn Timetable.closing(self) -> Int { @departure(@bags) + @flight + last_call }
pub fn Timetable.end(self) -> Int { @closing() + curtain_call }

pub fn Timetable.phase(self, clock: Int) -> Phase {
  claim (result == :preview) == (clock <= @preview)

  // The doors open once the last bag is out, and stay open for a while after it's in.
  claim if result == :open { clock > @departure(@bags) }
  claim if 0 <= clock - @departure(@bags) - @flight < last_call { result == :open }

  if clock <= @preview { return :preview }
  if clock < @opening() { return :leaving }
  if clock < @closing() { :open } else { :closed }
}

// How far along its arc a guest or a bag is, or none while it's in a room.
pub fn Timetable.progress(self, place: BagCount, clock: Int) -> F64? {
  claim if clock <= shortest_preview or @phase(clock) is :preview | :closed { result is none }

  // A guest is out from the end of the preview until they arrive, and goes at a steady rate.
  claim if place == 0 { (result is not none) == (@preview < clock < @arrival()) }
  claim if place == 0 and result is some(share) { share == F64(clock - @preview) / F64(@flight) }

  // Nobody strays beyond the ends of their arc.
  claim if result is some(share) { 0.0 <= share <= 1.0 }

  if place > @bags { return none }
  elapsed = clock - @departure(place)
  if 0 < elapsed < @flight { F64(elapsed) / F64(@flight) } else { none }
}
