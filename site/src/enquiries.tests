import ./program { Program }
import ./round { Round }
import ./step { Step }

const evens = Rule { steps: [:double_evens] }

expect about_room(evens, "7") == "Room 7 keeps its guest."

expect about_room(evens, " 1,000,002 ")
  == "Room 1,000,002 will be vacant. Its own guest goes to 2,000,004."

expect about_room(evens, "1000")
  == "Room 1,000 gets the guest from 500. Its own guest goes to 2,000."

test "anything that isn't a room number gets a hint" {
  typed = each("0", "-4", "2.5", "seven", ",", "1000000000000001", "99999999999999999999999")
  expect about_room(evens, typed) == "Type a whole number from 1 to 1,000,000,000,000,000."
}

test "the desk warns of just those rehearsals whose newcomers climb aboard, in any round" (
  a: Step,
  b: Step,
  c: Step,
  stretch: Stretch,
  number: u8,
  seed: Int?,
) {
  rule = Rule { steps: [a, b, c] }
  round = Round.first(Program.rehearsal(rule, stretch, seed).announcement(1 + Int(number)))
  has_vacancy = not stretch.vacancies(rule).is_empty()
  expect (warning(rule, stretch) == :no_waiting_place)
    == (has_vacancy and round.newcomer == :aboard)
}

test "the largest room can be asked about under any three steps" (a: Step, b: Step, c: Step) {
  answer = about_room(Rule { steps: [a, b, c] }, "{largest_room}")
  expect answer.starts_with("Room 1,000,000,000,000,000 ")
}
