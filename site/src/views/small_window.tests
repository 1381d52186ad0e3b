// These play in windows that are too small for both the words and the hotel.
import test_tabs { BrowserTab, css }
import ../playing { begin_playing }
import ./desk { open_desk }

with test_tabs

fn begin_longest_rehearsal() -> BrowserTab {
  tab = open_desk()
  tab.click("Add a step")
  for name in ["Step 1", "Step 2", "Step 3"] { tab.type(name, "Multiples of 4 halve") }
  tab.click("Newcomers insist on friends")
  tab.click("Rehearse it")
  tab
}

fn hotel_length(tab: BrowserTab) -> F64 {
  picture = tab.bounding_box(css(".courtyard"))
  max(picture.width, picture.height)
}

test "the hotel is at least 220 pixels long in a window that's zoomed to 300% or 400%" {
  (width, height) = each((427, 267), (320, 200))
  tab = if each(true, false) { begin_playing() } else { begin_longest_rehearsal() }
  tab.resize(width, height)
  expect hotel_length(tab) >= 220.0
}
