// The patient porter's hands on a keyboard. They change keys only between taps, and judge where the
// cart will slide to.
import ./cart { Cart, Steering }
import ./vector { Vector }

// In milliseconds.
pub const tap_time = 100

// How far one tap moves the cart in all, without Shift and with it.
const stride = 42.0
const creeping_stride = 3.0

// A cart that's let go slides as far as it would have gone in this many seconds.
const slide_time = 0.268

// The keys to hold for the next tap, so as to come to rest at `place`.
pub fn keys_toward(place: Vector, cart: Cart, may_creep: Bool) -> Steering {
  way = place - cart.position - cart.velocity * slide_time
  if arrows_for(way, stride) is some(arrows) { return :push(arrows) }
  if may_creep and arrows_for(way, creeping_stride) is some(arrows) { return :creep(arrows) }
  :coast
}

fn arrows_for(way: Vector, tap: F64) -> Vector? {
  arrows = Vector { x: arrow_for(way.x, tap), y: arrow_for(way.y, tap) }
  if arrows.length() == 0.0 { none } else { arrows }
}

// It takes a little over half a tap to be worth one, or the porter would dither at just half.
fn arrow_for(distance: F64, tap: F64) -> F64 {
  if distance.abs() > 0.51 * tap { distance / distance.abs() } else { 0.0 }
}
