import ./program { Program }
import ./round { Round }
import ./step { Step }

test "the desk warns of just those rehearsals whose newcomers climb aboard, in any round" (
  a: Step,
  b: Step,
  c: Step,
  stretch: Stretch,
  number: u8,
  wishes: Wishes,
) {
  rule = Rule { steps: [a, b, c] }
  round = Round.first(Program.rehearsal(rule, stretch, wishes).announcement(1 + Int(number)))
  has_vacancy = not stretch.vacancies(rule).is_empty()
  expect (warning(rule, stretch) == :no_waiting_place)
    == (has_vacancy and round.newcomer.whereabouts == :aboard)
}
