// The porter's luggage cart, which is slow to start and slower to stop.
import ./lanes
import ./vector { Vector }
import ./yard

pub const radius = 13.0

// Speeds are in the picture's units a second.
const acceleration = 1500.0
const drag = 3.6
const wall_bounce = 0.2
const turning_speed = 14.0

// The porter steers by where the cart will have slid to in this many seconds.
const foresight = 0.16
const easing_distance = 60.0

// A creep is this share of a full push. A tap of a tenth of a second then moves the cart by just
// the leeway of a waiting place, so it can't step over one.
const taps_a_second = 10.0
const creeping_effort: F64 = lanes.leeway * taps_a_second * drag / acceleration

pub type Steering =
  | coast
  | push(direction: Vector)
  | creep(direction: Vector)
  | toward(target: Vector)

pub data Cart { position: Vector, velocity: Vector = Vector {}, degrees: F64 = 0.0 }

// Moves the cart on, within the stretch of courtyard that starts at `left`.
pub fn Cart.roll(edit self, steering: Steering, seconds: F64, left: F64) {
  @velocity += (@effort(steering) * acceleration - @velocity * drag) * seconds
  @position += @velocity * seconds
  bounce(edit @position.x, edit @velocity.x, left + radius, left + yard.stretch_width - radius)
  bounce(edit @position.y, edit @velocity.y, radius, yard.depth - radius)

  if @velocity.length() > 30.0 {
    turn = (@velocity.degrees() - @degrees + 180.0).floor_mod(360.0) - 180.0
    @degrees += turn * min(turning_speed * seconds, 1.0)
  }
}

// The nearest place to `point` that a cart can get to, measured from the start of the stretch.
pub fn within_reach(point: Vector) -> Vector {
  Vector {
    x: point.x.clamp(radius, yard.stretch_width - radius),
    y: point.y.clamp(radius, yard.depth - radius),
  }
}

// Which way the porter pushes, with a length of 1 for as hard as they can.
fn Cart.effort(self, steering: Steering) -> Vector {
  match steering {
    :coast => Vector {}
    :push(direction) => direction.at_most(1.0)
    :creep(direction) => direction.at_most(1.0) * creeping_effort
    :toward(target) => ((target - @position - @velocity * foresight) / easing_distance).at_most(1.0)
  }
}

fn bounce(edit position: F64, edit velocity: F64, low: F64, high: F64) {
  if position < low { velocity = velocity.abs() * wall_bounce }
  if position > high { velocity = -velocity.abs() * wall_bounce }
  position = position.clamp(low, high)
}

pub fn Cart.knock_away(edit self, from: Vector, speed: F64) {
  @velocity = (@position - from).with_length(speed)
}
