// The view glides along the hotel at the start of a preview, and takes the cart with it.
import ./stretch { Stretch }
import ./yard

// In milliseconds.
const glide_time = 1200

// How far along the courtyard the view begins, `clock` milliseconds after it set off.
pub fn left_edge(from: Stretch, to: Stretch, clock: Int) -> F64 {
  (start, end) = (yard.left_edge(from), yard.left_edge(to))
  share = min(F64(clock) / F64(glide_time), 1.0)
  start + (end - start) * share * share * (3.0 - 2.0 * share)
}
