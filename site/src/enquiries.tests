import ./step { Step }

const evens = Rule { steps: [:double_evens] }

expect about_room(evens, "7") == "Room 7 keeps its guest."

expect about_room(evens, " 1,000,002 ")
  == "Room 1,000,002 will be vacant. Its own guest goes to 2,000,004."

expect about_room(evens, "1000")
  == "Room 1,000 gets the guest from 500. Its own guest goes to 2,000."

test "anything that isn't a room number gets a hint" {
  typed = each(
    "0",
    "-4",
    "2.5",
    "seven",
    ",",
    "+",
    "++5",
    "+ 500",
    "+,500",
    "1,+00",
    "1000000000000001",
    "99999999999999999999999",
  )
  expect about_room(evens, typed) == "Type a whole number from 1 to 1,000,000,000,000,000."
}

test "of all the ways to mix digits, commas and spaces, only a number as it's written is read" {
  size = each(1..=9)
  for pattern in 0..3.pow(size) {
    var typed = "", digits = ""
    for at in 0..size {
      match pattern / 3.pow(at) % 3 {
        0 => {
          typed.add("{at + 1}")
          digits.add("{at + 1}")
        }
        1 => typed.add(",")
        else => typed.add(" ")
      }
    }

    written = typed.trim().replace(" ", ",")
    expected = if digits.to_int() is some(number)
        and (written == digits or written == number.with_commas()) {
      some(number)
    } else {
      none
    }

    expect (typed, read_asked_room(typed) else 0) == (typed, expected else 0)
  }
}

type Askable = Int where 1 <= it <= largest_room

test "any room is read back, with its threes apart or not, and not with a separator out of place" (
  room: Askable,
  slip: u8,
) {
  separator = each(",", " ")
  grouped = room.with_commas().replace(",", separator)
  expect read_asked_room("{room}") == room and read_asked_room("  {grouped} ") == room
  if room >= 10 {
    at = 1 + Int(slip) % (grouped.size - 1)
    expect read_asked_room("{grouped[..at]}{separator}{grouped[at..]}") is none
  }
}

test "zeros or a plus sign in front don't matter, and commas and spaces may be mixed" {
  expect read_asked_room(each("0001000000", "+1000000", " +1,000,000", "001 000,000")) == 1_000_000
  expect read_asked_room("+100,000") == 100_000
}

test "the largest room can be asked about under any three steps" (a: Step, b: Step, c: Step) {
  answer = about_room(Rule { steps: [a, b, c] }, "{largest_room}")
  expect answer.starts_with("Room 1,000,000,000,000,000 ")
}
