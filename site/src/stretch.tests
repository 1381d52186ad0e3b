import ./step { Step }

fn starts(stretch: Stretch, steps: List<Step>) -> List<Int> {
  stretch.journeys(Rule { steps }).map(journey => Int(journey.from)).sorted()
}

test "guests who only pass by are seen, and those who never reach the screen aren't" {
  stretch = Stretch { first_column: 15 }
  expect (stretch.first_room(), stretch.last_room()) == (31, 60)
  expect starts(stretch, [:triple]) == List.filled_by(53, i => 10 + i)
}

test "guests come in from beyond the far edge" {
  expect starts(Stretch {}, [:halve_fours]).filter(from => from > 32)
    == [36, 40, 44, 48, 52, 56, 60, 64]
}

test "guests who stay put make no journey" {
  expect starts(Stretch {}, [:make_way(29, 1)]) == [29, 30, 31, 32]
}

test "nobody makes two journeys" (stretch: Stretch, a: Step, b: Step) {
  rooms = starts(stretch, [a, b])
  expect Set.of(rooms).size == rooms.size
}

expect Stretch {}.vacancies(Rule { steps: [:make_way(13, 3)] }) == [13, 14, 15]
expect Stretch {}.vacancies(Rule { steps: [:halve_fours] }) == [1, 9, 17, 25]
expect Stretch {}.vacancies(Rule { steps: [:reverse_blocks(4)] }) == []

expect Stretch { first_column: 5 }.vacancies(Rule { steps: [:double_evens] })
  == [14, 18, 22, 26, 30, 34, 38]

test "the guest behind the sign makes no journey, and everyone else makes the same one" {
  (steps, asleep) = each(([Step.double], 7), ([Step.add(3)], 2), ([Step.double_evens], 9))
  expect Stretch {}.journeys(Rule { steps, sign: asleep })
    == Stretch {}.journeys(Rule { steps }).filter(journey => journey.from != asleep)
}
