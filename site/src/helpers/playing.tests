// Ways for a page test to play the game as a person would, by looking at the picture.
import test_tabs { BrowserTab, becomes_true, css, open_tab, wait }
import ../vector { Vector }
import ../yard
import ./reading { left_edge, position, timer }

pub fn begin_playing() -> BrowserTab {
  tab = open_tab("/")
  tab.set_frame_rate(10)
  tab.click("Start the night shift")
  tab
}

// Ends a night or a rehearsal from the pause, which brings up the report.
pub fn end_early(tab: BrowserTab) {
  tab.press("p")
  tab.click("End the night")
}

// Points at a place in the courtyard.
pub fn lead_to(tab: BrowserTab, place: Vector) {
  tab.point_at(css(".courtyard"), place.x - left_edge(tab) + 40.0, place.y + 96.0)
}

pub fn hold_key(tab: BrowserTab, key: Str, time: Duration) {
  tab.key_down(key)
  wait(time)
  tab.key_up(key)
}

pub fn fetch_newcomer(tab: BrowserTab) {
  lead_to(tab, position(tab, ".newcomer"))
  expect becomes_true(4s, () => tab.count(css(".passenger")) == 1)
}

// Each look is a trip to the browser, so this takes one only every few frames.
pub fn wait_for_timer(tab: BrowserTab, words: Str) {
  for _ in 0..100 {
    if timer(tab) == words { return }
    wait(200ms)
  }

  expect timer(tab) == words
}

// Beside room 1's mat, where nobody crosses when everyone moves up one room or doubles.
pub const corner = Vector { x: 82.0, y: 20.0 }

// Starts a night, and waits in the corner with the newcomer until the first doors are open.
pub fn ready_to_knock() -> BrowserTab {
  tab = begin_playing()
  fetch_newcomer(tab)
  lead_to(tab, corner)
  wait_for_timer(tab, "Doors close in 8")
  tab
}

// Fetches the newcomer, and waits at `place` until the doors have been open for a moment.
pub fn wait_for_doors(tab: BrowserTab, place: Vector) {
  fetch_newcomer(tab)
  lead_to(tab, place)
  wait_for_timer(tab, "Doors close in 8")
  wait(400ms)
}

pub fn knock_at(tab: BrowserTab, room: Int) {
  lead_to(tab, yard.out_from(room, 20.0))
  wait(1500ms)
}
