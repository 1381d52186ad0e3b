const doubling = Rule { steps: [:double] }

fn read_doubling(typed: Str) -> Reading { read_field(doubling.steps, typed) }

test "an empty field means no sign" {
  expect read_doubling(each("", "   ", "\u{a0}")) == Reading { rule: doubling }
}

test "spaces around the number and zeros before it don't matter" {
  typed = each("7", " 7 ", "\u{a0}7\t", "007")
  expect read_doubling(typed) == Reading { rule: Rule { ..doubling, sign: 7 } }
}

test "the first and the last room can have the sign" {
  expect read_doubling("1").rule.sign == 1
  expect read_field([:double_less_one], "60").rule.sign == 60
}

test "anything but one room from 1 to 60 in digits is refused" {
  typed =
    each("0", "61", "seven", "1,5", "1 5", "+7", "-7", "7.0", "1e1", "７", "18446744073709551623")
  expect read_doubling(typed) == Reading { rule: doubling, objection: :not_a_room }
}

test "a room that another guest is sent to is refused" {
  expect read_doubling("8") == Reading { rule: doubling, objection: :would_share(8, 4) }
}
