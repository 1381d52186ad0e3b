test "steps are applied in the order that they're announced" {
  expect Rule { steps: [:double, :add(3)] }.destination(5) == 13
  expect Rule { steps: [:add(3), :double] }.destination(5) == 16
}

test "a room is taken by a guest from far down the corridor" {
  rule = Rule { steps: [:halve_fours, :halve_fours] }
  expect rule.origin(30) == 120
  expect not rule.leaves_vacant(30)
}

test "a room a long way off the screen is vacant or taken as the rule says" {
  rule = Rule { steps: [:triple, :add(1)] }
  expect rule.origin(1_000_000_000_000) == 333_333_333_333
  expect rule.leaves_vacant(1_000_000_000_001)
}

test "the vacant rooms are those that moving every guest leaves empty" (a: Step, b: Step, c: Step) {
  rule = Rule { steps: [a, b, c] }

  // No step does more than halve a number or take 11 from it, so these are all who could come.
  var taken = Set<Int>()
  for room in 1..=600 { taken.add(rule.destination(room)) }
  expect taken.size == 600
  for room in 1..=40 { expect rule.leaves_vacant(room) == not taken.has(room) }
}

test "the guest behind the sign stays, and the room that they'd have had is vacant" {
  rule = Rule { steps: [:double], sign: 7 }
  expect (rule.destination(7), rule.origin(7)) == (7, some(7))
  expect rule.leaves_vacant(14) and rule.destination(14) == 28
}

test "the sign can't hang where another guest ends up, even one from off the screen" {
  expect intruder([:double], 8) == 4
  expect intruder([:halve_fours], 60) == 120
}

test "a guest may pass the sign's number between two steps" {
  // The guest from 13 is at 9 after the first step.
  rule = Rule { steps: [:reverse_blocks(7), :double], sign: 9 }
  expect rule.destination(13) == 18 and rule.origin(18) == 13
}

pub type NearRoom = Int where 1 <= it <= 60

test "a sign is refused just if two guests would share, and otherwise stops one guest" (
  a: Step,
  more: [Step?; 2],
  asleep: NearRoom,
) {
  plain = Rule { steps: [a] + more.filter_map(it => it) }
  new_rooms =
    List.filled_by(900, i => if i + 1 == asleep { asleep } else { plain.destination(i + 1) })
  if intruder(plain.steps, asleep) is some(from) {
    expect Set.of(new_rooms).size == 899 and new_rooms[from - 1] == asleep
    return
  }

  expect Set.of(new_rooms).size == 900
  rule = Rule { ..plain, sign: asleep }
  for room in 1..=62 {
    expect rule.destination(room) == new_rooms[room - 1]
    expect rule.origin(room) == new_rooms.find(room).map(i => i + 1)
  }
}
