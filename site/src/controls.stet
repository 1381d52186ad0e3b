// The keys, the mouse and a finger, all turned into steering for the cart.
import ./cart { Steering, within_reach }
import ./picture { Orientation }
import ./vector { Vector }

pub var orientation = orientation_that_fits()

var held_keys = Set<Text>()

// Every key event says whether Shift is down, including the one that starts a push. So a release
// that the page never heard can't leave the cart creeping.
var is_shift_held = false

// Where the pointer is leading the cart, measured from the start of the stretch.
var target: Vector? = none

// No target lies in wait behind a held key, to carry the cart off when the key is let go.
tested claim @held_keys.is_empty() or @target is none

// Where each finger was last. One would hide the cart, so it drags from wherever it lands.
var touches = Map<Int, Vector>()

fn orientation_that_fits() -> Orientation {
  (width, height) = Window.size()
  Orientation { is_turned: height > width }
}

task follow_window {
  loop {
    await Window.wait_for(["resize"])
    @orientation = orientation_that_fits()
  }
}

// These are physical keys, so W, A, S and D make the same shape on any keyboard.
fn direction_of(code: Str) -> Vector? {
  match code {
    "ArrowUp" | "KeyW" => Vector { y: -1.0 }
    "ArrowDown" | "KeyS" => Vector { y: 1.0 }
    "ArrowLeft" | "KeyA" => Vector { x: -1.0 }
    "ArrowRight" | "KeyD" => Vector { x: 1.0 }
    else => none
  }
}

pub fn steering(left_edge: F64) -> Steering {
  var push = Vector {}
  for code in @held_keys { push += direction_of(code) else Vector {} }
  if not @held_keys.is_empty() {
    direction = @orientation.direction(push)
    return if @is_shift_held { :creep(direction) } else { :push(direction) }
  }

  if @target is some(target) { :toward(target + Vector { x: left_edge }) } else { :coast }
}

pub fn press_key(event: KeyEvent) {
  @is_shift_held = event.shift
  if direction_of(event.code) is none or event.ctrl or event.meta or event.alt { return }
  event.prevent_default()
  @held_keys.add(event.code)
  @target = none
}

pub fn release_key(event: KeyEvent) {
  @is_shift_held = event.shift
  @held_keys.swap_remove(event.code)
}

fn point_of(event: PointerEvent) -> Vector {
  @orientation.point(Vector { x: event.x, y: event.y }, Vector { x: event.width, y: event.height })
}

// In these two, `cart` is measured from the start of the stretch.
pub fn press_pointer(event: PointerEvent, cart: Vector) {
  if event.touch { @touches[event.id] = point_of(event) }
  aim_at(if event.touch { cart } else { point_of(event) })
}

pub fn move_pointer(event: PointerEvent, cart: Vector) {
  point = point_of(event)
  if not event.touch {
    aim_at(point)
  } else if @touches.get(event.id) is some(last) {
    // Nothing shows where a finger is aiming, so it mustn't get beyond a wall.
    aim_at(within_reach((@target else cart) + point - last))
    @touches[event.id] = point
  }
}

pub fn release_pointer(event: PointerEvent) { @touches.swap_remove(event.id) }

fn aim_at(place: Vector) {
  if @held_keys.is_empty() { @target = place }
}

pub fn let_go() {
  @held_keys = Set<Text>()
  @target = none
}
