// These hang the "Do not disturb" sign at the desk, and read back what the page makes of it.
import test_tabs { BrowserTab, css, wait }
import ../helpers/drafting { answer_to, draft, longest_rule, open_desk, rehearse, rehearse_for }
import ../helpers/playing {
  corner, end_early, fetch_newcomer, knock_at, lead_to, wait_for_doors, wait_for_timer,
}
import ../helpers/reading {
  advice, no_place, objection, score, stars, tips, vacancies, warning_shown,
}
import ../step { Step }
import ../vector { Vector }

with test_tabs

const field = "Do not disturb"
const odd_rooms = "Vacant from 1 to 30: 1, 3, 5, 7, 9, 11, 13, 15, 17, 19, 21, 23, 25, 27, 29"

// The rooms whose doors are drawn with the sign.
fn doors_with_sign(tab: BrowserTab) -> List<Text> {
  tab.texts(css(".room:has(.do-not-disturb) .room-number"))
}

// The curve that's drawn from each of the first 32 rooms.
fn paths(tab: BrowserTab) -> List<Text?> {
  List.filled_by(32, i => {
    line = css("#path-{i + 1} .line")
    if tab.count(line) == 0 { none } else { tab.attribute(line, "d") }
  })
}

test "the guest behind the sign has no path, and leaves another room vacant" {
  tab = draft([:double])
  var expected = paths(tab)
  expect expected[6] is not none
  expected[6] = none

  tab.type(field, "7")
  expect paths(tab) == expected and doors_with_sign(tab) == ["7"]
  expect vacancies(tab)
    == "Vacant from 1 to 30: 1, 3, 5, 9, 11, 13, 14, 15, 17, 19, 21, 23, 25, 27, 29"
  expect tab.count(css("#room-14.marked-vacant")) == 1
    and tab.count(css("#room-7.marked-vacant")) == 0
  expect answer_to(tab, "7") == "Room 7 keeps its guest."
  expect answer_to(tab, "14") == "Room 14 will be vacant. Its own guest goes to 28."
}

test "clearing the field takes the sign away" {
  tab = draft([:add(3)], sign: "2")
  expect vacancies(tab) == "Vacant from 1 to 30: 1, 3, 5"
  tab.type(field, "")
  expect vacancies(tab) == "Vacant from 1 to 30: 1, 2, 3" and doors_with_sign(tab) == []
}

test "a sign for a guest who stays anyway changes no path or vacancy" {
  tab = draft([:double_evens])
  before = (paths(tab), vacancies(tab))
  tab.type(field, "9")
  expect (paths(tab), vacancies(tab)) == before and tab.is_enabled("Rehearse it")
  expect doors_with_sign(tab) == ["9"]
}

test "the field is empty at first, and its guest sleeps through both steps of the opening rule" {
  tab = open_desk()
  expect tab.value(field) == ""
  tab.type(field, " 9 ")
  expect vacancies(tab)
    == "Vacant from 1 to 30: 1, 3, 5, 7, 11, 13, 15, 17, 19, 21, 23, 25, 26, 27, 29"
}

test "a sign that's out of sight still leaves a vacancy" {
  tab = draft([:double], first_room: 31, sign: "17")
  expect doors_with_sign(tab) == []
  expect vacancies(tab)
    == "Vacant from 31 to 60: 31, 33, 34, 35, 37, 39, 41, 43, 45, 47, 49, 51, 53, 55, 57, 59"
}

test "the desk asks for a room until it's given one" {
  tab = draft([:double], sign: "7")
  for typed in ["0", "61", "seven", "1,5"] {
    tab.type(field, typed)
    expect objection(tab) == "The sign needs one room from 1 to 60, in digits."
    expect vacancies(tab) == odd_rooms and tab.is_disabled("Rehearse it")
    expect tab.attribute(field, "aria-invalid") == "true" and doors_with_sign(tab) == []
  }

  tab.type(field, "15")
  expect objection(tab) == "" and tab.is_enabled("Rehearse it")
  expect vacancies(tab)
    == "Vacant from 1 to 30: 1, 3, 5, 7, 9, 11, 13, 17, 19, 21, 23, 25, 27, 29, 30"
}

test "the sign comes down for as long as the steps send another guest to its room" {
  tab = draft([:triple], sign: "8")
  expect objection(tab) == "" and answer_to(tab, "8") == "Room 8 keeps its guest."

  tab.type("Step 1", "Double")
  expect objection(tab) == "Room 8 can't have the sign: the guest from room 4 is sent there."
  expect vacancies(tab) == odd_rooms and tab.is_disabled("Rehearse it")
  expect tab.texts(css(".answer")) == ["Room 8 gets the guest from 4. Its own guest goes to 16."]
  expect tab.count(css("#path-4, #path-8")) == 2 and doors_with_sign(tab) == []

  tab.type("Step 1", "Double, take away 1")
  expect objection(tab) == "" and tab.is_enabled("Rehearse it") and tab.value(field) == "8"
  expect tab.texts(css(".answer")) == ["Room 8 keeps its guest."] and doors_with_sign(tab) == ["8"]
}

test "a sign that takes the only vacancy leaves nothing to rehearse" {
  tab = draft([:make_way(30, 4)], sign: "30")
  expect vacancies(tab) == "No room from 1 to 30 is left vacant."
  expect objection(tab) == "" and tab.is_disabled("Rehearse it")
}

test "the warning goes when the sleeper's path was all that crossed a place to wait" {
  tab = draft([:double], first_room: 31)
  for (typed, words) in [
    ("", no_place),
    ("17", ""),
    ("59", no_place),
    ("31", ""),
    ("32", no_place),
  ] {
    tab.type(field, typed)
    expect (typed, warning_shown(tab)) == (typed, words)
  }
}

test "the field lasts as long as the steps do" {
  tab = draft([:triple], sign: "7")
  tab.click("Back to the lobby")
  tab.click("Be the manager")
  expect (tab.value("Step 1"), tab.value(field)) == ("triple", "7")
  tab.reload()
  tab.click("Be the manager")
  expect (tab.value("Step 1"), tab.value(field)) == ("reverse_blocks", "")
}

test "an objection is in view on any phone, and neither covers the field nor moves a control" {
  set_time_limit(2m)
  tab = draft([:double], first_room: 31)
  for (width, height) in [(390, 800), (320, 568), (667, 330), (568, 260)] {
    tab.resize(width, height)
    tab.type(field, "17")
    controls = tab.bounding_boxes(css("header :is(button, select, input)"))

    // The warning comes with it.
    tab.type(field, "32")
    (box, typed) = (tab.bounding_box(css("#objection")), tab.bounding_box(field))
    expect warning_shown(tab) == no_place and typed.y >= 0.0
    expect typed.y + typed.height <= box.y and box.y + box.height <= F64(height)
    expect not tab.overflows_horizontally(css("html, .desk, .alert"))
    expect tab.bounding_boxes(css("header :is(button, select, input)")) == controls
  }
}

test "on either wall and any screen, the sign is on its door and covers no number" {
  set_time_limit(2m)
  (step, room) = each((Step.double, 29), (Step.triple, 10))
  tab = draft([step], sign: "{room}")
  for (width, height) in [(320, 568), (390, 800), (844, 390), (1280, 800)] {
    tab.resize(width, height)
    hanging = tab.bounding_box(css(".do-not-disturb .tag"))
    expect hanging.overlaps(tab.bounding_box(css("#room-{room} .doorway")))
    expect not tab.bounding_boxes(css(".room-number")).any(number => number.overlaps(hanging))
  }
}

fn is_seven_asleep(tab: BrowserTab) -> Bool {
  tab.count(css("#room-7.lit .sleeper, #room-7 .do-not-disturb")) == 2
    and tab.count(css("#guest-7, #path-7")) == 0
    and tab.texts(css(".announcement .sign")) == ["Room 7: do not disturb"]
}

test "in a rehearsal the sign's room is a wrong door, and the one its guest gave up is vacant" {
  set_time_limit(4m)
  tab = draft([:double], sign: "7")
  rehearse(tab)
  always(
    () => is_seven_asleep(tab),
    () => {
      fetch_newcomer(tab)
      lead_to(tab, Vector { x: 280.0, y: 64.0 })
      wait_for_timer(tab, "Doors close in 7")

      // Of the 32 guests in sight, 31 are out, with three bags each.
      expect (tab.count(css(".guest")), tab.count(css(".bag"))) == (31, 93)
      knock_at(tab, 7)
      expect (advice(tab), stars(tab)) == ("The guest in room 7 stays put.", "4 of 5 stars")

      wait_for_timer(tab, "Doors close in 3")
      knock_at(tab, 14)
      wait(700ms)
      expect (score(tab), stars(tab)) == ("1", "4 of 5 stars")
      wait_for_timer(tab, "Guests move in 7")
    },
  )

  expect tab.has_text(css(".announcement h2"), "Announcement 2")
  end_early(tab)
  expect tab.texts(css(".report .rooms")) == ["room 14", "nobody"]
  expect tab.texts(css(".report .rule"))
    == List.filled(2, "Double your number. Room 7: do not disturb")
}

test "the sign is there for another rehearsal and at the desk, but not for a night" {
  set_time_limit(2m)
  tab = draft([:double], sign: "7")
  for button in ["Rehearse it", "Rehearse again"] {
    tab.click(button)
    expect is_seven_asleep(tab)
    end_early(tab)
  }

  tab.click("Back to the desk")
  expect tab.value(field) == "7" and doors_with_sign(tab) == ["7"]
  tab.click("Back to the lobby")
  tab.click("Start the night shift")
  expect tab.count(css(".do-not-disturb, .sign")) == 0

  fetch_newcomer(tab)
  lead_to(tab, corner)
  wait(10s)
  wait_for_timer(tab, "Guests move in 7")
  expect tab.texts(css(".steps b")) == ["Double your number"]
  expect tab.count(css(".do-not-disturb, .sign")) == 0
  expect tab.count(css("#room-7.marked-vacant, #path-7")) == 2
}

test "the sign is read out with the longest rule on any screen" {
  set_time_limit(2m)
  tab = draft(longest_rule, sign: "17")
  rehearse(tab)
  for (width, height) in [(320, 568), (390, 800), (568, 260), (844, 390), (1280, 800)] {
    tab.resize(width, height)
    words = tab.bounding_box(css(".sign", text: "Room 17: do not disturb"))
    expect tab.is_visible("Room 17: do not disturb") and words.height >= 14.0
    expect not tab.bounding_boxes(css(".steps, .tally, .timeline, .courtyard"))
      .any(box => box.overlaps(words))
    expect not tab.overflows_horizontally(css("html, header, .sign"))
  }
}

test "a wish names another guest than the sleeper, and the room that they gave up grants it" {
  set_time_limit(2m)
  tab = draft([:make_way(13, 4)], sign: "13")
  expect vacancies(tab) == "Vacant from 1 to 30: 14, 15, 16, 17"
  rehearse_for(tab, each(14, 15))
  wait_for_doors(tab, Vector { x: 560.0, y: 20.0 })
  knock_at(tab, 17)
  expect (score(tab), tips(tab), stars(tab)) == ("1", "1 tip", "5 of 5 stars")
}
