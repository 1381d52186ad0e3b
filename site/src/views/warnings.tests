// These read back the desk's warnings, and check them against the rehearsal that follows.
import test_tabs { css, wait }
import ../helpers/drafting { choose_steps, draft, open_desk, rehearse, watch_from }
import ../helpers/reading { advice, far_away, no_place, timer, vacancies, warning_shown }
import ../step { Step }

with test_tabs

// Each has its steps, its first room, and the seconds of its preview that are left after 1.5.
const stampedes: List<(List<Step>, Int, Int)> = [
  ([:double], 31, 6),
  ([:double, :double], 31, 7),
  ([:double_less_one, :add(6), :double_evens], 21, 9),
]

test "if no waiting place was found, the newcomer starts aboard, and both screens say why" {
  (steps, first_room, seconds) = stampedes[each(0..3)]
  tab = draft(steps, first_room: first_room)
  expect warning_shown(tab) == no_place and tab.is_enabled("Rehearse it")
  rehearse(tab)
  expect tab.count(css(".newcomer")) == 0 and tab.count(css(".passenger")) == 1
  expect advice(tab) == no_place

  wait(1500ms)
  expect tab.count(css(".newcomer")) == 0 and tab.count(css(".passenger")) == 1
  expect advice(tab) == no_place and timer(tab) == "Guests move in {seconds}"
}

test "the desk warns if every waiting place is far from the vacancies, and can still rehearse" {
  (first, second) = each((Step.add(3), Step.double), (Step.double_evens, Step.double_evens))
  tab = draft([first, second], first_room: 31)
  expect warning_shown(tab) == far_away
  rehearse(tab)
  wait(1s)
  expect tab.count(css(".newcomer")) == 1 and timer(tab) == "Waiting for the porter"
}

test "the warning follows the steps, the rooms and the sign" {
  tab = open_desk()
  expect warning_shown(tab) == ""
  for count in 1..=2 {
    choose_steps(tab, List.filled(count, Step.double))
    expect warning_shown(tab) == ""
    watch_from(tab, 31)
    expect warning_shown(tab) == no_place
    watch_from(tab, 1)
    expect warning_shown(tab) == ""
  }

  watch_from(tab, 31)
  tab.click("Remove step 2")
  expect warning_shown(tab) == no_place
  tab.type("Step 1", "Move up")
  expect warning_shown(tab) == ""
  tab.type("Step 1", "Double")
  expect warning_shown(tab) == no_place

  choose_steps(tab, [:add(3), :double])
  tab.type("Do not disturb", "25")
  expect vacancies(tab).contains(" 56,") and warning_shown(tab) == ""
  tab.type("Do not disturb", "")
  expect warning_shown(tab) == far_away
  watch_from(tab, 1)
  expect warning_shown(tab) == ""
}

test "a rule that leaves no vacancy gets no warning, and can't be rehearsed" {
  (step, first_room) = each(
    (Step.add(3), 31),
    (Step.reverse_blocks(7), 1),
    (Step.reverse_blocks(7), 11),
    (Step.reverse_blocks(7), 21),
    (Step.reverse_blocks(7), 31),
  )
  tab = draft([step], first_room: first_room)
  expect vacancies(tab) == "No room from {first_room} to {first_room + 29} is left vacant."
  expect tab.is_disabled("Rehearse it") and warning_shown(tab) == ""
}

test "the warning is in view on any phone, and moves no control as it comes" {
  set_time_limit(2m)
  (width, height) = each((390, 800), (320, 568), (667, 330), (568, 260))
  tab = open_desk()
  tab.resize(width, height)
  choose_steps(tab, [:double, :double, :make_way(13, 4)])
  expect warning_shown(tab) == ""
  tab.focus("Rooms to watch")
  controls = tab.bounding_boxes(css("header :is(button, select)"))

  watch_from(tab, 31)
  box = tab.bounding_box(css(".alert", text: no_place))
  expect box.y >= 0.0 and box.y + box.height <= F64(height)
  expect not tab.overflows_horizontally(css("html, .desk, .alert"))
  expect tab.bounding_boxes(css("header :is(button, select)")) == controls
}
