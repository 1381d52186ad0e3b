// The room numbers are what the player has to read.
import test_tabs { BoundingBox, BrowserTab, css, open_tab }

with test_tabs

// How far apart two boxes are, which is negative if they overlap.
fn gap(a: BoundingBox, b: BoundingBox) -> F64 {
  max(
    max(a.x - b.x - b.width, b.x - a.x - a.width),
    max(a.y - b.y - b.height, b.y - a.y - a.height),
  )
}

// Each is whole, at least `height` pixels high, and three pixels from its room's floor.
fn expect_clear_numbers(tab: BrowserTab, first: Int, last: Int, height: F64) {
  picture = tab.bounding_box(css(".courtyard"))
  for room in first..=last {
    number = tab.bounding_box(css("#room-{room} .room-number"))
    expect gap(number, tab.bounding_box(css("#room-{room} .floor"))) >= 3.0
    expect picture.x <= number.x and number.x + number.width <= picture.x + picture.width
    expect number.height >= height
  }
}

test "on an upright phone, the numbers of two digits are whole and clear of their rooms" {
  tab = open_tab("/")
  tab.resize(390, 800)
  tab.click("Start the night shift")
  expect_clear_numbers(tab, 10, 30, 15.0)

  tab.reload()
  tab.click("Be the manager")
  tab.type("Rooms to watch", "Rooms 31 to 60")
  expect_clear_numbers(tab, 31, 60, 16.0)
}
