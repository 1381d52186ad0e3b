// These play in windows that are too small for both the words and the hotel.
import test_tabs { BrowserTab, css, wait }
import ../helpers/drafting { draft, longest_rule, rehearse }
import ../helpers/layout { expect_whole_and_apart, hotel_length, parts_of_game }
import ../helpers/playing { begin_playing }
import ../helpers/reading { cart_on_screen, position }
import ../vector { Vector }

with test_tabs

// A night has the fewest words at first, and this rehearsal has the most.
fn begin_game(is_night: Bool = false) -> BrowserTab {
  if is_night { return begin_playing() }
  tab = draft(longest_rule)
  rehearse(tab, has_wishes: true)
  tab
}

test "the hotel is at least 220 pixels long in a window that's zoomed to 300% or 400%" {
  (width, height) = each((427, 267), (320, 200))
  tab = begin_game(is_night: each(true, false))
  tab.resize(width, height)
  expect hotel_length(tab) >= 220.0
}

// Turns the wheel, and gives how far down the page then is.
fn scroll(tab: BrowserTab, distance: F64) -> F64 {
  tab.scroll_by(css(".pad"), 0.0, distance)
  wait(300ms)
  scrolled(tab)
}

fn scrolled(tab: BrowserTab) -> F64 { -tab.bounding_box(css("header")).y }

test "in any window the hotel is long enough, and all the words can be scrolled to, apart" {
  set_time_limit(4m)
  tab = begin_game(is_night: each(true, false))
  wait(1s)
  for width in [320, 427, 543, 544, 560, 844, 1280] {
    // The hotel turns on end once the window is taller than it's wide.
    for height in [200, 267, width, width + 1, 800] {
      tab.resize(width, height)
      length = hotel_length(tab)
      expect (width, height, length >= 220.0) == (width, height, true)
      parts = parts_of_game(tab)
      expect_whole_and_apart(tab, height, parts)

      // The page scrolls only once the hotel has given up all that it can.
      every_part = css(parts.join(", "))
      expect scroll(tab, 1000.0) == 0.0 or length == 220.0
      expect tab.bounding_boxes(every_part).all(box => box.y + box.height <= F64(height) + 0.5)
      expect scroll(tab, -1000.0) == 0.0
      expect tab.bounding_boxes(every_part).all(box => box.y >= 0.0)
    }
  }
}

test "after a scroll, the keys, the mouse and a finger steer the cart and leave the page be" {
  set_time_limit(2m)
  (width, height) = each((427, 267), (320, 200), (320, 330))
  tab = begin_game(is_night: false)
  tab.resize(width, height)
  _ = scroll(tab, 1000.0)
  top = scroll(tab, -20.0)
  expect top > 0.0

  pad = tab.bounding_box(css(".pad"))
  pointed = Vector { x: pad.width / 2.0 + 15.0, y: pad.height / 2.0 - 10.0 }
  tab.point_at(css(".pad"), pointed.x, pointed.y)
  wait(3s)
  expect cart_on_screen(tab).distance_to(Vector { x: pad.x, y: pad.y } + pointed) < 1.0

  for key in ["down", "up"] {
    before = cart_on_screen(tab).y
    tab.key_down(key)
    tab.key_repeat(key)
    wait(200ms)
    tab.key_up(key)
    wait(1s)
    moved = cart_on_screen(tab).y - before
    expect scrolled(tab) == top and if key == "down" { moved > 5.0 } else { moved < -5.0 }
  }

  parked = position(tab, ".porter")
  tab.finger_down(css(".pad"), 20.0, 60.0)
  tab.finger_move(css(".pad"), 20.0, 30.0)
  tab.finger_up()
  wait(1s)
  expect scrolled(tab) == top and position(tab, ".porter").distance_to(parked) > 100.0
}

test "nothing scrolls on a phone or a desktop, and the picture is where it's always been" {
  tab = begin_playing()
  var pictures = List<List<F64>>()
  for (width, height) in [(390, 800), (1280, 800)] {
    tab.resize(width, height)
    expect scroll(tab, 1000.0) == 0.0
    box = tab.bounding_box(css(".courtyard"))
    pictures.push([box.x, box.y, box.width, box.height].map(it => it.round()))
  }

  expect pictures == [[47.0, 144.0, 295.0, 590.0], [12.0, 124.0, 1256.0, 628.0]]
}
