// The porter knocks at a door by stopping the cart on its mat.
import ./cart { Cart }
import ./step { Room }
import ./yard

// A door answers after this many milliseconds.
pub const knock_time = 350

// A cart that crosses a mat faster than this is only passing.
pub const knocking_speed = 140.0

pub data Knock { room: Room, time: Int }

// The knock after `time` more. It adds to the `earlier` one if the cart is still at that door.
pub fn knock_by(cart: Cart, earlier: Knock?, time: Int) -> Knock? {
  if cart.velocity.length() > knocking_speed { return none }
  room = try yard.mat_at(cart.position)
  so_far = if earlier is some(knock) and knock.room == room { knock.time } else { 0 }
  Knock { room, time: so_far + time }
}
