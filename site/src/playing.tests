// What the page tests share: ways to play the game as a person would, by looking at the picture.
import test_tabs { BrowserTab, becomes_true, css, open_tab }
import ./vector { Vector }

pub fn start_night() -> BrowserTab {
  tab = open_tab("/")
  tab.set_frame_rate(10)
  tab.click("Start the night shift")
  tab
}

// Where something is drawn in the courtyard. Its transform begins "translate(X Y)".
pub fn position(tab: BrowserTab, selector: Str) -> Vector {
  transform = tab.attribute(css(selector), "transform") else panic("{selector} has no transform")
  (inside, _) = transform.replace("translate(", "").cut(')')
  [x, y] = inside.split(' ').list().filter_map(word => word.to_float()) else panic("{transform}")
  Vector { x, y }
}

// Points at a place in the first stretch of the courtyard.
pub fn lead_to(tab: BrowserTab, place: Vector) {
  tab.point_at(css(".courtyard"), place.x + 40.0, place.y + 96.0)
}

pub fn fetch_newcomer(tab: BrowserTab) {
  lead_to(tab, position(tab, ".newcomer"))
  expect becomes_true(4s, () => tab.count(css(".passenger")) == 1)
}
