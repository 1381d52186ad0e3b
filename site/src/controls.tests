import random { Rng }
import test_tabs { BoundingBox, BrowserTab, css, wait }
import ./helpers/drafting { draft, rehearse }
import ./helpers/playing { begin_playing, fetch_newcomer, hold_key, lead_to }
import ./helpers/reading { cart_on_screen, position, stars }
import ./step { Step }

with test_tabs

test "the cart goes to the mouse, at any size of window" {
  tab = begin_playing()
  tab.resize(each(1280, 900), 700)
  lead_to(tab, Vector { x: 900.0, y: 300.0 })
  wait(4s)
  expect position(tab, ".porter").distance_to(Vector { x: 900.0, y: 300.0 }) < 3.0
}

test "a held key pushes the cart, which slides on when it's let go" {
  key = each("right", "d")
  tab = begin_playing()
  tab.key_down(key)
  wait(600ms)
  tab.key_up(key)
  let_go_at = position(tab, ".porter")
  expect let_go_at.x > 480.0 and let_go_at.y == 224.0
  wait(3s)
  expect 70.0 < position(tab, ".porter").x - let_go_at.x < 120.0
}

test "a key takes over from the mouse, which doesn't pull the cart back" {
  tab = begin_playing()
  lead_to(tab, Vector { x: 400.0, y: 224.0 })
  tab.key_down("down")
  wait(500ms)
  tab.key_up("down")
  wait(3s)
  expect position(tab, ".porter").y > 330.0
}

test "a finger drags the cart from wherever it lands" {
  tab = begin_playing()
  tab.finger_down(css(".courtyard"), 1000.0, 500.0)
  tab.finger_move(css(".courtyard"), 900.0, 540.0)
  if each(true, false) { tab.finger_up() } else { tab.cancel_touch() }
  wait(3s)
  expect position(tab, ".porter").distance_to(Vector { x: 300.0, y: 264.0 }) < 3.0
}

test "on a tall screen the hotel runs upward, and the keys still point the way they say" {
  tab = begin_playing()
  tab.resize(390, 800)
  before = tab.bounding_box(css(".porter .ring"))
  expect tab.bounding_box(css("#room-29")).y < tab.bounding_box(css("#room-1")).y
  tab.key_down("up")
  wait(500ms)
  after = tab.bounding_box(css(".porter .ring"))
  expect after.y < before.y - 30.0 and (after.x - before.x).abs() < 1.0
}

test "touching the newcomer takes them aboard" {
  tab = begin_playing()
  expect tab.count(css(".passenger")) == 0
  fetch_newcomer(tab)
  expect tab.count(css(".newcomer")) == 0
}

test "a thumb can steer from beside the picture, which is on end on a phone" {
  tab = begin_playing()
  tab.resize(390, 700)
  before = tab.bounding_box(css(".porter .ring"))
  tab.finger_down(css(".pad"), 10.0, 300.0)
  tab.finger_move(css(".pad"), 40.0, 360.0)
  wait(3s)
  after = tab.bounding_box(css(".porter .ring"))
  expect (after.x - before.x).is_near(30.0, 2.0) and (after.y - before.y).is_near(60.0, 2.0)
}

test "a mouse that was nudged during a pause doesn't drag the cart off afterward" {
  tab = begin_playing()
  tab.press("p")
  lead_to(tab, Vector { x: 100.0, y: 400.0 })
  tab.press("p")
  wait(1s)
  expect position(tab, ".porter") == Vector { x: 400.0, y: 224.0 }
}

test "a mouse that was nudged while a key was held doesn't drag the cart off afterward" {
  tab = begin_playing()
  tab.key_down("right")
  wait(300ms)
  lead_to(tab, Vector { x: 60.0, y: 20.0 })
  tab.key_up("right")
  wait(3s)
  expect position(tab, ".porter").x > 480.0 and position(tab, ".porter").y == 224.0
}

test "whatever a pointer does while a key is held, the cart goes the way that the key pushes" {
  tab = begin_playing()
  picture = css(".courtyard")
  for meddling in ["hover", "click", "tap", "drag"] {
    before = position(tab, ".porter")
    tab.key_down("left")
    match meddling {
      "hover" => tab.point_at(picture, 900.0, 500.0)
      "click" => tab.click(picture)
      "tap" => tab.tap(picture)
      else => {
        tab.finger_down(picture, 900.0, 300.0)
        tab.finger_move(picture, 1000.0, 400.0)
        tab.finger_up()
      }
    }

    wait(100ms)
    tab.key_up("left")
    wait(2s)
    slid = position(tab, ".porter") - before
    expect (meddling, slid.x < -30.0, slid.y) == (meddling, true, 0.0)
  }
}

test "a finger goes on steering after another has brushed the screen" {
  tab = begin_playing()
  tab.finger_down(css(".courtyard"), 1000.0, 500.0)
  tab.finger_down(css(".courtyard"), 100.0, 100.0, finger: 2)
  tab.finger_up(finger: 2)
  tab.finger_move(css(".courtyard"), 900.0, 540.0)
  wait(3s)
  expect position(tab, ".porter").distance_to(Vector { x: 300.0, y: 264.0 }) < 3.0
}

test "any finger that's down moves the cart as far as it slides, whatever came before" {
  set_time_limit(2m)
  var rng = random.new(each(1, 2)), fingers = Map<Int, Vector>()
  tab = begin_playing()
  picture = css(".courtyard")
  start = position(tab, ".porter")
  var expected = start
  for _ in 0..30 {
    finger = 1 + rng.below(3)
    from = fingers.get(finger) else {
      fingers[finger] = Vector { x: 300.0 * F64(finger), y: 320.0 }
      tab.finger_down(picture, 300.0 * F64(finger), 320.0, finger: finger)
      continue
    }

    match rng.below(5) {
      0 => {
        tab.finger_up(finger: finger)
        fingers.swap_remove(finger)
      }
      1 => for _ in 0..2 { tab.press("p") }
      else => {
        // The cart stays near its start, so that it meets no wall and no newcomer.
        goal = start + Vector { x: F64(rng.below(60)), y: F64(rng.below(60)) }
        to = from + goal - expected
        tab.finger_move(picture, to.x, to.y, finger: finger)
        fingers[finger] = to
        expected = goal
        wait(2s)
      }
    }

    expect position(tab, ".porter").distance_to(expected) < 3.0
  }
}

test "a cart that's been dragged into a wall leaves it as soon as the finger turns back" {
  tab = begin_playing()
  tab.resize(390, 800)
  start = cart_on_screen(tab)
  tab.finger_down(css(".pad"), 370.0, 300.0)
  tab.finger_move(css(".pad"), 190.0, 300.0)
  wait(3s)
  at_wall = cart_on_screen(tab)
  expect position(tab, ".porter").y.round() == 13.0 and start.x - at_wall.x <= 100.0

  tab.finger_move(css(".pad"), 240.0, 300.0)
  wait(3s)
  expect (cart_on_screen(tab).x - at_wall.x).is_near(50.0, 3.0)
}

fn anywhere_in(box: BoundingBox, edit rng: Rng) -> Vector {
  Vector { x: 1.0 + rng.float() * (box.width - 2.0), y: 1.0 + rng.float() * (box.height - 2.0) }
}

test "each stroke of a finger moves the cart as far as the walls and the ends allow" {
  set_time_limit(4m)
  (width, height) = each((390, 800), (1280, 800))
  tab = begin_playing()
  tab.resize(width, height)
  (pad, picture) = (tab.bounding_box(css(".pad")), tab.bounding_box(css(".courtyard")))

  // In a picture of 1280 by 640, the cart's middle stops 53 from each end and 109 from each side.
  margins = if height > width { Vector { x: 109.0, y: 53.0 } } else { Vector { x: 53.0, y: 109.0 } }
  inset = margins * (max(picture.width, picture.height) / 1280.0)
  low = Vector { x: picture.x, y: picture.y } + inset
  high = low + Vector { x: picture.width, y: picture.height } - inset * 2.0

  var rng = random.new(width), edges_met = Set<Int>()
  for _ in 0..12 {
    var finger = anywhere_in(pad, edit rng), expected = cart_on_screen(tab)
    tab.finger_down(css(".pad"), finger.x, finger.y)
    for _ in 0..3 {
      next = anywhere_in(pad, edit rng)
      tab.finger_move(css(".pad"), next.x, next.y)
      wait(100ms * rng.below(8))
      free = expected + next - finger
      for edge, is_met in [free.x < low.x, free.x > high.x, free.y < low.y, free.y > high.y] {
        if is_met { edges_met.add(edge) }
      }

      expected = Vector { x: free.x.clamp(low.x, high.x), y: free.y.clamp(low.y, high.y) }
      finger = next
    }

    // All of this fits in the first preview, so nobody bumps the cart.
    wait(4s)
    expect cart_on_screen(tab).distance_to(expected) < 3.0
    tab.finger_up()
    tab.click("Pause")
    tab.click("End the night")
    tab.click("Work another night")
  }

  expect edges_met.size == 4
}

// How far a cart at rest goes, in all, for a tap of 100 ms.
fn tap_travel(tab: BrowserTab, key: Str) -> Vector {
  wait(200ms)
  before = position(tab, ".porter")
  hold_key(tab, key, 100ms)
  wait(2s)
  position(tab, ".porter") - before
}

test "a tap moves the cart 2 to 4 units with Shift, and 42 without" {
  set_time_limit(2m)
  tab = begin_playing()
  tab.set_frame_rate(each(10, 60))
  tab.key_down("shift")
  for key in ["right", "d"] {
    crept = tap_travel(tab, key)
    expect 2.0 <= crept.x <= 4.0 and crept.y == 0.0
  }

  tab.key_up("shift")
  expect tap_travel(tab, "right").x.round() == 42.0
}

// How far the cart goes in the next tenth of a second.
fn next_stride(tab: BrowserTab) -> F64 {
  before = position(tab, ".porter")
  wait(100ms)
  position(tab, ".porter").distance_to(before)
}

test "Shift takes effect at once, down or up, while a direction is held" {
  tab = begin_playing()
  lead_to(tab, Vector { x: 20.0, y: 430.0 })
  wait(3s)
  tab.key_down("shift")
  tab.key_down("right")
  wait(1500ms)
  expect next_stride(tab).round() == 3.0

  tab.key_up("shift")
  expect next_stride(tab) > 8.0
  wait(1500ms)
  expect next_stride(tab).round() == 42.0

  tab.key_down("shift")
  expect next_stride(tab) < 37.0
  wait(1500ms)
  expect next_stride(tab).round() == 3.0
}

test "Shift alone doesn't steer, or take the cart from the pointer, or slow it" {
  tab = begin_playing()
  hold_key(tab, "shift", 500ms)
  expect position(tab, ".porter") == Vector { x: 400.0, y: 224.0 }

  lead_to(tab, Vector { x: 100.0, y: 400.0 })
  tab.key_down("shift")
  wait(3s)
  expect position(tab, ".porter").distance_to(Vector { x: 100.0, y: 400.0 }) < 3.0
  lead_to(tab, Vector { x: 300.0, y: 400.0 })
  tab.key_up("shift")
  wait(3s)
  expect position(tab, ".porter").distance_to(Vector { x: 300.0, y: 400.0 }) < 3.0
}

test "after any kind of pause, the cart creeps only if Shift is still down" {
  set_time_limit(2m)
  (pause, is_released) = (each("button", "help", "hide"), each(true, false))
  tab = begin_playing()
  tab.key_down("shift")
  match pause {
    "button" => tab.click("Pause")
    "help" => tab.press("?")
    else => {
      tab.hide()
      tab.show()
    }
  }

  if is_released { tab.key_up("shift") }
  if pause == "help" { tab.click("Got it") }
  tab.click("Carry on")
  expect tap_travel(tab, "right").x.round() == if is_released { 42.0 } else { 3.0 }
}

test "the help tells of creeping" {
  tab = begin_playing()
  tab.press("?")
  expect tab.has_text(css(".help"), "hold Shift with the keys to creep")
}

// Holds each key for as many tenths of a second as it takes to reach `place`, if each moves the
// cart by `stride`. `keys` are those that go along the courtyard and across it.
fn tap_toward(tab: BrowserTab, place: Vector, stride: F64, keys: [(Str, Str)]) {
  way = place - position(tab, ".porter")
  for axis, distance in [way.x, way.y] {
    taps = (distance.abs() / stride).round().to_int_clamped()
    hold_key(tab, if distance < 0.0 { keys[axis].0 } else { keys[axis].1 }, 100ms * taps)
  }

  wait(1500ms)
}

test "the keys alone park the cart, with its ring green, in the tightest of pockets" {
  set_time_limit(2m)

  // Under each of these, the newcomer waits with less than 4 units to spare.
  (first, second, first_room) = each(
    (Step.double, Step.double, 1),
    (Step.add(3), Step.halve_fours, 1),
    (Step.double_evens, Step.add(3), 31),
  )
  is_upright = each(false, true)
  keys = if is_upright { [("s", "w"), ("a", "d")] } else { [("left", "right"), ("up", "down")] }
  tab = draft([first, second], first_room: first_room)
  if is_upright { tab.resize(390, 800) }
  rehearse(tab)
  wait(200ms)

  place = position(tab, ".newcomer")
  tap_toward(tab, place, 42.0, keys)
  tab.key_down("shift")
  tap_toward(tab, place, 3.0, keys)
  parked = position(tab, ".porter")
  expect parked.distance_to(place) < 3.0 and tab.count(css(".porter.clear .passenger")) == 1

  wait(1s)
  expect position(tab, ".porter").distance_to(parked) < 0.2 and stars(tab) == "5 of 5 stars"
}
