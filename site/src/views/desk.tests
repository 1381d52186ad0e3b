import test_tabs { css, wait }
import ../helpers/drafting { answer_to, draft, open_desk, rehearse, watch_from }
import ../helpers/playing { end_early, fetch_newcomer, knock_at, lead_to, wait_for_timer }
import ../helpers/reading {
  advice, along, answer, green_mats, inside, path_of, position, score, stars, vacancies,
}
import ../vector { Vector }

with test_tabs

test "the example in README.md runs as it's shown" {
  tab = open_desk()
  tab.type("Step 1", "Double")
  tab.type("Step 2", "Move up")
  expect tab.value("Step 2 by") == "3"
  expect vacancies(tab)
    == "Vacant from 1 to 30: 1, 2, 3, 4, 6, 8, 10, 12, 14, 16, 18, 20, 22, 24, 26, 28, 30"
  expect answer_to(tab, "13") == "Room 13 gets the guest from 5. Its own guest goes to 29."
}

test "the vacancies and the green doormats follow the steps as they're changed" {
  tab = draft([:triple, :make_way(20, 2)])
  expect tab.texts(css(".formula")) == ["n → 3n", "n → n + 2 if n ≥ 20"]
  expect vacancies(tab)
    == "Vacant from 1 to 30: 1, 2, 4, 5, 7, 8, 10, 11, 13, 14, 16, 17, 19, 20, 21, 22, 24, 25, 27, 28, 30"

  tab.click("Remove step 1")
  expect vacancies(tab) == "Vacant from 1 to 30: 20, 21"
  expect green_mats(tab) == ["20", "21"]
  expect tab.value("Step 1 from") == "20"

  watch_from(tab, 21)
  expect vacancies(tab) == "Vacant from 21 to 50: 21"
}

test "the desk opens with two steps, and each new step starts with numbers of its own" {
  tab = open_desk()
  tab.click("Add a step")
  expect tab.texts(css(".formula")) == ["1…7 → 7…1, and so on", "n → 2n", "n → n + 1"]

  tab.type("Step 1", "Move up")
  tab.type("Step 2", "Make way")
  tab.type("Step 3", "Reverse blocks")
  expect tab.texts(css(".formula")) == ["n → n + 3", "n → n + 4 if n ≥ 13", "1…6 → 6…1, and so on"]
}

test "an announcement has from one to three steps" {
  tab = open_desk()
  tab.click("Add a step")
  expect tab.count(css(".formula")) == 3 and not tab.is_visible("Add a step")
  tab.click("Remove step 3")
  tab.click("Remove step 2")
  expect tab.is_visible("Add a step") and not tab.is_visible("Remove step 1")
  expect vacancies(tab) == "No room from 1 to 30 is left vacant."
  expect tab.is_disabled("Rehearse it")
}

test "removing the middle step leaves the other two" {
  tab = draft([:reverse_blocks(5), :double, :triple])
  tab.click("Remove step 2")
  expect tab.texts(css(".formula")) == ["1…5 → 5…1, and so on", "n → 3n"]
  expect vacancies(tab)
    == "Vacant from 1 to 30: 1, 2, 4, 5, 7, 8, 10, 11, 13, 14, 16, 17, 19, 20, 22, 23, 25, 26, 28, 29"
}

test "a change in the middle of a move is previewed before anyone moves again" {
  tab = open_desk()
  wait(4s)
  expect tab.count(css(".guest")) > 0
  tab.type("Step 2", "Triple")
  wait(2s)
  expect tab.count(css(".guest")) == 0 and tab.count(css(".arrow")) > 0
}

test "a preview that was left for another tab is still there on coming back" {
  tab = open_desk()
  wait(300ms)
  tab.hide()
  wait(4s)
  tab.show()
  wait(300ms)
  expect tab.count(css(".guest")) == 0 and tab.count(css(".arrow")) > 0
  wait(2500ms)
  expect tab.count(css(".guest")) > 0
}

test "the desk invites a question, and forgets it after a visit to the lobby" {
  invitation = "Any room will do, however far off the screen it is."
  tab = open_desk()
  expect answer(tab) == invitation
  expect answer_to(tab, "9") == "Room 9 will be vacant. Its own guest goes to 26."
  tab.click("Back to the lobby")
  tab.click("Be the manager")
  expect tab.value("Ask about a room") == "" and answer(tab) == invitation
}

test "the desk answers for a room far off the screen, under the rule as it now stands" {
  tab = draft([:double])
  expect answer_to(tab, "1,000,001")
    == "Room 1,000,001 will be vacant. Its own guest goes to 2,000,002."
  tab.type("Step 1", "Double, take away 1")
  expect answer(tab)
    == "Room 1,000,001 gets the guest from 500,001. Its own guest goes to 2,000,001."
}

test "the desk takes a comma or a space in a number only between its threes" {
  tab = draft([:double])
  for typed in ["3, 4", "1,5", "1 5", "12,34", "15,", ",15", "1234,567"] {
    expect (typed, answer_to(tab, typed))
      == (typed, "Type a whole number from 1 to 1,000,000,000,000,000.")
  }

  for typed in ["1000", "1,000", " 1 000 "] {
    expect answer_to(tab, typed)
      == "Room 1,000 gets the guest from 500. Its own guest goes to 2,000."
  }

  expect answer_to(tab, "1,000,000,000,000,000")
    .starts_with("Room 1,000,000,000,000,000 gets the guest from 500,000,000,000,000.")
}

test "the page's arithmetic is exact beyond what a float can hold" {
  tab = draft([:triple, :triple, :triple])
  expect answer_to(tab, "999999999999999")
    .ends_with("Its own guest goes to 26,999,999,999,999,973.")
}

test "a rehearsal plays the rule that was drafted, and sets no record" {
  set_time_limit(2m)
  tab = draft([:make_way(13, 4)])
  rehearse(tab)
  expect tab.texts(css(".steps b")) == ["From room 13 on, move up 4"]

  fetch_newcomer(tab)
  lead_to(tab, Vector { x: 440.0, y: 90.0 })
  wait_for_timer(tab, "Doors close in 7")
  knock_at(tab, 11)
  expect advice(tab) == "The guest in room 11 stays put."
  knock_at(tab, 13)
  expect score(tab) == "1" and stars(tab) == "4 of 5 stars"

  end_early(tab)
  expect tab.texts(css(".report .rooms")) == ["room 13"]
  tab.click("Back to the desk")
  expect vacancies(tab) == "Vacant from 1 to 30: 13, 14, 15, 16"
  expect tab.stored(:local, "best") is none
}

test "the mouse still leads the cart further along the hotel" {
  tab = open_desk()
  watch_from(tab, 31)
  rehearse(tab)
  tab.point_at(css(".courtyard"), 240.0, 196.0)
  wait(3s)
  expect position(tab, ".porter").distance_to(Vector { x: 1400.0, y: 100.0 }) < 3.0
}

test "every guest sails along the path that was previewed, to the door that the rule gives" {
  set_time_limit(2m)
  tab = draft([:halve_fours, :add(3)])

  // Room 56 is far off the screen, and its guest comes to 31, which just shows at the edge.
  rooms = List.filled_by(32, i => i + 1) + [36, 40, 44, 48, 52, 56]
  expect tab.count(css(".path")) == rooms.size
  paths = rooms.map(room => path_of(tab, room))
  for i, from in rooms {
    to = 3 + if from % 4 == 0 { from / 2 } else { 2 * from + 1 }
    expect paths[i][3] == inside(to, 34.0)
  }

  // The desk shows 2.5 seconds of preview, and then the guests take 7.24.
  tab.set_frame_rate(50)
  wait(6140ms)
  for i, from in rooms {
    expect position(tab, "#guest-{from}").distance_to(along(paths[i], 0.5)) < 8.0
  }
}
