import test_tabs { css, open_tab, role, wait }
import ./helpers/playing {
  begin_playing, corner, end_early, fetch_newcomer, knock_at, lead_to, ready_to_knock,
  wait_for_timer,
}
import ./helpers/reading { advice, green_mats, position, score, shout, stars, timer }

with test_tabs

test "the first announcement is shown with its paths, and waits for the porter" {
  tab = begin_playing()
  wait(20s)
  expect tab.texts(css(".steps b")) == ["Move up 1 room"]
  expect tab.texts(css(".formula")) == ["n → n + 1"]
  expect tab.texts(css(".example")) == ["for example, 5 → 6"]
  expect green_mats(tab) == ["1"]
  expect tab.count(css(".arrow")) == 32 and tab.count(css(".guest")) == 0
  expect timer(tab) == "Waiting for the porter"

  fetch_newcomer(tab)
  expect timer(tab) == "Guests move in 7"
  wait(6500ms)
  expect timer(tab) == "Guests move in 1" and tab.count(css(".guest")) == 0
  wait(700ms)
  expect timer(tab) == "Everybody change rooms!" and tab.count(css(".guest")) == 32
}

test "frames that stall slow the preview down, and don't skip it" {
  tab = begin_playing()
  fetch_newcomer(tab)
  tab.set_frame_rate(1)
  wait(25s)
  expect timer(tab) == "Guests move in 5" and tab.count(css(".guest")) == 0
}

test "housing a newcomer scores, and the score carries on to the next announcement" {
  set_time_limit(2m)
  tab = ready_to_knock()
  expect score(tab) == "0" and tab.count(css(".porter.clear")) == 1
  knock_at(tab, 1)
  expect score(tab) == "1" and tab.texts(css(".housed .room-number")) == ["1"]
  expect advice(tab) == "Nobody was sent to room 1, so it's the newcomer's."
  expect tab.count(css(".porter.clear")) == 0 and green_mats(tab) == []

  lead_to(tab, corner)
  wait_for_timer(tab, "Guests move in 7")
  expect tab.texts(css(".steps b")) == ["Double your number"]
  expect score(tab) == "1" and stars(tab) == "5 of 5 stars"
  expect tab.count(css(".room:not(.lit), .housed")) == 0
}

test "knocking at a room that's taken costs a star, and shows the working" {
  set_time_limit(2m)
  tab = ready_to_knock()
  knock_at(tab, 3)
  expect advice(tab) == "Room 3 goes to the guest from room 2 (2 → 3)."
  expect score(tab) == "0" and stars(tab) == "4 of 5 stars"
  expect tab.count(css(".stars .lost")) == 1
}

test "standing on a path gets the cart bumped" {
  set_time_limit(2m)
  tab = begin_playing()
  fetch_newcomer(tab)
  lead_to(tab, Vector { x: 360.0, y: 100.0 })
  wait_for_timer(tab, "Everybody change rooms!")
  wait(2s)
  expect advice(tab) == "You crossed the party going from room 9 to room 10."
  expect stars(tab) == "4 of 5 stars" and shout(tab) == "Bump!"
}

test "housing nobody costs a star, and the coach party takes the room" {
  set_time_limit(2m)
  tab = ready_to_knock()
  wait_for_timer(tab, "Doors closed")
  expect advice(tab) == "You housed nobody. Room 1 was vacant."
  expect stars(tab) == "4 of 5 stars" and tab.texts(css(".coach-party .room-number")) == ["1"]
}

test "a wrong door and a round with nobody housed are each shouted, and each cost a star" {
  set_time_limit(2m)
  tab = ready_to_knock()
  knock_at(tab, 3)
  expect shout(tab) == "Taken!"
  lead_to(tab, corner)
  wait_for_timer(tab, "Doors closed")
  expect shout(tab) == "Too late!" and stars(tab) == "3 of 5 stars"
}

test "a housing is shouted, and the advice then tells of the coach party" {
  set_time_limit(2m)
  tab = ready_to_knock()
  knock_at(tab, 1)
  expect shout(tab) == "+1"
  lead_to(tab, corner)
  wait_for_timer(tab, "Doors closed")
  expect advice(tab)
    == "Any rooms that are left go to an endless coach party, so the hotel is full again."
}

test "a pause stops the guests and the clock until the player carries on" {
  set_time_limit(2m)
  tab = ready_to_knock()
  match each("key", "button", "help", "hide") {
    "key" => tab.press("p")
    "button" => tab.click("Pause")
    "help" => {
      tab.press("?")
      tab.click("Got it")
    }
    else => {
      tab.hide()
      tab.show()
    }
  }

  stopped_at = position(tab, "#guest-7")
  wait(30s)
  expect position(tab, "#guest-7") == stopped_at and timer(tab) == "Doors close in 8"
  tab.click("Carry on")
  wait(1100ms)
  expect position(tab, "#guest-7") != stopped_at and timer(tab) == "Doors close in 7"
}

test "a key that's let go while the help is open doesn't stay held" {
  tab = begin_playing()
  tab.key_down("left")
  tab.press("?")
  tab.key_up("left")
  tab.press("escape")
  tab.press("p")
  wait(2s)
  expect not tab.is_visible("Paused") and position(tab, ".porter").x > 370.0
}

test "the night ends with the last star, and the report lists each announcement" {
  set_time_limit(2m)
  tab = ready_to_knock()
  knock_at(tab, 1)
  lead_to(tab, Vector { x: 5.0, y: 5.0 })
  for _ in 0..24 {
    if tab.count(role(:dialog)) == 0 { wait(5s) }
  }

  expect stars(tab) == "0 of 5 stars"
  expect tab.texts(css(".report h2, .report .best"))
    == ["1 guest housed", "That's your best night yet."]
  expect tab.has_text(css(".last-star"), "That was the last star. You ")
  expect tab.texts(css(".report .rule"))[..2] == ["Move up 1 room", "Double your number"]
  expect tab.texts(css(".report .rooms"))[..2] == ["room 1", "nobody"]

  tab.click("Work another night")
  expect score(tab) == "0"
    and stars(tab) == "5 of 5 stars"
    and timer(tab) == "Waiting for the porter"
}

test "the best score outlasts a reload in the middle of a night, and a worse night" {
  set_time_limit(2m)
  tab = ready_to_knock()
  knock_at(tab, 1)
  tab.reload()
  expect tab.texts(css(".best")) == ["Best night: 1 housed."]

  tab.click("Start the night shift")
  end_early(tab)
  expect tab.texts(css(".report h2, .report .best")) == ["0 guests housed", "Your best is 1."]
  expect tab.texts(css(".rank")) == ["Still looking for the lobby"]
  tab.click("Back to the lobby")
  expect tab.texts(css(".best")) == ["Best night: 1 housed."]
}

test "a better night in another tab isn't overwritten" {
  set_time_limit(2m)
  tab = ready_to_knock()
  tab.store(:local, "best", "9", is_heard: false)
  knock_at(tab, 1)
  expect tab.stored(:local, "best") == "9"
}

test "the pause key does nothing in the lobby" {
  tab = open_tab("/")
  tab.press("p")
  tab.press("p")
  expect tab.is_visible("Start the night shift")
}

test "the sound stays off after a reload, and a held key flips it just once" {
  tab = begin_playing()
  expect tab.attribute("Mute", "aria-pressed") == "false"
  tab.key_down("m")
  tab.key_repeat("m")
  tab.key_up("m")
  tab.reload()
  tab.click("Start the night shift")
  expect tab.attribute("Mute", "aria-pressed") == "true"
  tab.click("Mute")
  expect tab.attribute("Mute", "aria-pressed") == "false"
}
