test "steps are applied in the order that they're announced" {
  expect Rule { steps: [:double, :add(3)] }.destination(5) == 13
  expect Rule { steps: [:add(3), :double] }.destination(5) == 16
}

test "a room is taken by a guest from far down the corridor" {
  rule = Rule { steps: [:halve_fours, :halve_fours] }
  expect rule.origin(30) == 120
  expect not rule.leaves_vacant(30)
}

test "a room a long way off the screen is vacant or taken as the rule says" {
  rule = Rule { steps: [:triple, :add(1)] }
  expect rule.origin(1_000_000_000_000) == 333_333_333_333
  expect rule.leaves_vacant(1_000_000_000_001)
}

test "the vacant rooms are those that moving every guest leaves empty" (a: Step, b: Step, c: Step) {
  rule = Rule { steps: [a, b, c] }

  // No step does more than halve a number or take 11 from it, so these are all who could come.
  var taken = Set<Int>()
  for room in 1..=600 { taken.add(rule.destination(room)) }
  expect taken.size == 600
  for room in 1..=40 { expect rule.leaves_vacant(room) == not taken.has(room) }
}
