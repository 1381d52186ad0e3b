fn reading(step: Step, room: Room) -> Text {
  "{sentence(step)} | {formula(step)} | {worked_example(Rule { steps: [step] }, room)}"
}

// Each line sets the words beside the arithmetic, so that a reader can see that they agree.
expect reading(:add(1), 5) == "Move up 1 room | n → n + 1 | 5 → 6"
expect reading(:make_way(13, 4), 13) == "From room 13 on, move up 4 | n → n + 4 if n ≥ 13 | 13 → 17"
expect reading(:double, 5) == "Double your number | n → 2n | 5 → 10"
expect reading(:double_less_one, 5) == "Double, and take away 1 | n → 2n − 1 | 5 → 9"
expect reading(:triple, 5) == "Triple your number | n → 3n | 5 → 15"
expect reading(:double_evens, 6) == "Evens double, odds stay | n → 2n if n is even | 6 → 12"
expect reading(:reverse_blocks(5), 6) == "Reverse each block of 5 | 1…5 → 5…1, and so on | 6 → 10"

expect reading(:halve_fours, 12)
  == "Multiples of 4 halve, the rest double and add 1 | n → n ÷ 2 if 4 divides n, else 2n + 1 | 12 → 6"

expect summary(Rule { steps: [:double, :add(3)] }) == "Double your number; then move up 3 rooms"
expect worked_example(Rule { steps: [:double, :add(3)] }, 5) == "5 → 10 → 13"
expect worked_example(Rule { steps: [:double, :add(3)], sign: 6 }, 6) == "6 → 6"

expect summary(Rule { steps: [:double], sign: 7 }) == "Double your number. Room 7: do not disturb"
