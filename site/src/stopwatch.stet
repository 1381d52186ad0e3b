// The time that passes between frames, for everything on the page that moves.

// A frame that stalls, or waits for a hidden tab, counts as no more than this many milliseconds.
const longest_lap = 100

pub type Lap = Int where it <= longest_lap

pub type Stopwatch { last_frame: Int }

// Waits for a frame, and counts from there.
pub fn start() -> Stopwatch {
  Stopwatch { last_frame: (await Window.next_frame()).to_int_clamped() }
}

// Waits for the next frame, and gives the time to play in it.
pub fn Stopwatch.lap(edit self) -> Lap {
  now = (await Window.next_frame()).to_int_clamped()
  min(now - replace(edit @last_frame, now), longest_lap)
}
