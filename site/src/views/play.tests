// These read back what's drawn during a game.
import test_tabs { BrowserTab, css, wait }
import ../helpers/drafting { draft, rehearse }
import ../helpers/playing {
  begin_playing, corner, fetch_newcomer, knock_at, lead_to, ready_to_knock, wait_for_timer,
}
import ../helpers/reading { advice, green_mats, position }
import ../vector { Vector }

with test_tabs

fn style_of(tab: BrowserTab, selector: Str) -> Text {
  tab.attribute(css(selector), "style") else ""
}

test "each arrowhead is on the mat of the room that its guest goes to" {
  tab = begin_playing()
  for from in 1..=29 {
    expect yard.mat_at(position(tab, "#path-{from} .arrow")) == from + 1
  }
}

test "the timeline marks when the guests leave and when the doors open" {
  tab = begin_playing()

  // Those are 7 and 9.3 seconds into an announcement whose doors close at 18.
  expect style_of(tab, ".track .moving").contains("left: 38.9%")
  expect style_of(tab, ".track .open").contains("left: 51.7%")
  expect style_of(tab, ".track .spent").contains("width: 0%")
}

test "a guest carries their old number, and takes their color to the new bed" {
  set_time_limit(2m)
  tab = begin_playing()
  color = style_of(tab, "#room-7 g[style]")
  expect style_of(tab, "#room-8 g[style]") != color
  fetch_newcomer(tab)
  lead_to(tab, corner)
  wait_for_timer(tab, "Doors close in 8")
  expect tab.texts(css("#guest-7")) == ["7"]
  wait_for_timer(tab, "Doors close in 2")
  expect style_of(tab, "#room-8 g[style]") == color
}

test "the ring fills up during a knock" {
  set_time_limit(2m)
  tab = ready_to_knock()
  expect tab.count(css(".knock")) == 0
  lead_to(tab, yard.out_from(1, 20.0))
  wait(400ms)
  expect tab.count(css(".knock")) == 1
  wait(1s)
  expect tab.count(css(".knock")) == 0
}

test "the advice follows the game, and the green doormats stop after two announcements" {
  set_time_limit(2m)
  tab = begin_playing()
  expect advice(tab) == "Steer to the newcomer in the green hat. The manager will wait."
  fetch_newcomer(tab)
  lead_to(tab, corner)
  expect advice(tab) == "Wait between the paths. Your ring is green where nobody will cross."
  wait_for_timer(tab, "Everybody change rooms!")
  expect advice(tab) == "Wait for the bags to come out."
  wait_for_timer(tab, "Doors close in 8")
  expect advice(tab) == "Stop on a green doormat to knock."
  knock_at(tab, 1)
  lead_to(tab, corner)
  wait_for_timer(tab, "Doors close in 2")
  expect advice(tab) == "That was the last vacancy in reach. Keep clear until everyone is in."

  wait_for_timer(tab, "Guests move in 7")
  expect advice(tab) == "Fetch the newcomer in the green hat."
  expect green_mats(tab) == List.filled_by(15, i => "{2 * i + 1}")
  wait_for_timer(tab, "Doors closed")
  wait_for_timer(tab, "Guests move in 7")
  expect tab.texts(css(".steps b")) == ["From room 13 on, move up 4"]
  expect green_mats(tab) == []
}

test "in a rehearsal too, the green doormats stop after two rounds" {
  set_time_limit(2m)
  tab = draft([:make_way(13, 4)])
  rehearse(tab)
  fetch_newcomer(tab)
  lead_to(tab, Vector { x: 440.0, y: 90.0 })
  for _ in 1..=2 {
    expect green_mats(tab) == ["13", "14", "15", "16"]
    expect advice(tab).starts_with("Wait between the paths.")
    wait_for_timer(tab, "Doors closed")
    wait_for_timer(tab, "Guests move in 7")
  }

  expect green_mats(tab) == []
  expect advice(tab) == "Work out which rooms nobody is sent to, and wait where your ring is green."
}
