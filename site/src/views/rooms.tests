// The room numbers are what the player has to read.
import test_tabs { BoundingBox, BrowserTab, css, open_tab }
import ../helpers/drafting { open_desk, watch_from }

with test_tabs

// How far apart two boxes are, which is negative if they overlap.
fn gap(a: BoundingBox, b: BoundingBox) -> F64 {
  max(
    max(a.x - b.x - b.width, b.x - a.x - a.width),
    max(a.y - b.y - b.height, b.y - a.y - a.height),
  )
}

// Each is whole, at least `height` pixels high, and three pixels from its room's floor.
fn expect_clear_numbers(tab: BrowserTab, first: Int, last: Int, height: F64) {
  picture = tab.bounding_box(css(".courtyard"))
  for room in first..=last {
    number = tab.bounding_box(css("#room-{room} .room-number"))
    expect gap(number, tab.bounding_box(css("#room-{room} .floor"))) >= 3.0
    expect picture.x <= number.x and number.x + number.width <= picture.x + picture.width
    expect number.height >= height
  }
}

test "on an upright phone, the numbers of two digits are whole and clear of their rooms" {
  tab = open_tab("/")
  tab.resize(390, 800)
  tab.click("Start the night shift")
  expect_clear_numbers(tab, 10, 30, 15.0)

  tab.reload()
  tab.click("Be the manager")
  watch_from(tab, 31)
  expect_clear_numbers(tab, 31, 60, 16.0)
}

// The font is the device's own. Bold digits are half an em wide in Times, and 0.7 in the widest.
const widest_digit = 0.7

test "on any screen, every number is whole and clear of its room, even in a wide font" {
  set_time_limit(2m)
  tab = open_desk()
  watch_from(tab, each(1, 31))
  for (width, height) in [
    (320, 568), (320, 900), (390, 800), (768, 1024), (844, 390), (1280, 800),
  ] {
    tab.resize(width, height)
    picture = tab.bounding_box(css(".courtyard"))
    em = min(picture.width, picture.height) / 640.0 * if height > width { 28.0 } else { 23.0 }
    floors = tab.bounding_boxes(css(".floor"))
    for i, drawn in tab.bounding_boxes(css(".room-number")) {
      widest = 2.0 * widest_digit * em
      number = BoundingBox { ..drawn, x: drawn.x + (drawn.width - widest) / 2.0, width: widest }
      expect (width, i, gap(number, floors[i]) > 0.0) == (width, i, true)
      expect drawn.height >= em
        and if height > width {
          picture.x < number.x and number.x + number.width < picture.x + picture.width
        } else {
          picture.y < number.y and number.y + number.height < picture.y + picture.height
        }
    }
  }
}
