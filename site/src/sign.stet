// The desk's "Do not disturb" field.
import unicode
import ./rule { Rule, after_steps, intruder, no_other_guest_comes_to }
import ./step { Room, Step }

const last_room = 60

// Why the desk can't use what's in the field.
pub type Objection = not_a_room | would_share(room: Room, with_guest_from: Room)

// `rule` has no sign if there's an objection.
pub data Reading { rule: Rule, objection: Objection? = none }

pub fn read_field(steps: [Step], typed: Str) -> Reading {
  spec number = unicode.trim(typed).bytes.parse_digits(10)
  claim result.rule.steps == steps

  // The sign hangs on the room that was typed, exactly when that's in range and isn't shared.
  claim every room: Room {
    (result.rule.sign == room)
      == (number == room and room <= 60 and no_other_guest_comes_to(steps, room))
  }

  // Whatever else is typed gets an objection, and a guest who's named really is sent there.
  claim (result.objection is none)
    == (unicode.trim(typed).is_empty() or result.rule.sign is not none)
  claim if result.objection is some(:would_share(room, from)) {
    number == room and from != room and after_steps(steps, from) == room
  }

  plain = Rule { steps }
  digits = unicode.trim(typed)
  if digits.is_empty() { return Reading { rule: plain } }
  room = read_sign_room(digits) else return Reading { rule: plain, objection: :not_a_room }
  match intruder(steps, room) {
    some(from) => Reading { rule: plain, objection: :would_share(room, from) }
    none => Reading { rule: Rule { steps, sign: room } }
  }
}

fn read_sign_room(digits: Str) -> Room? {
  number = try digits.bytes.parse_digits(10)
  if 1 <= number <= last_room { number } else { none }
}

pub fn Objection.in_words(self) -> Text {
  match self {
    :not_a_room => "The sign needs one room from 1 to {last_room}, in digits."
    :would_share(room, from) =>
      "Room {room} can't have the sign: the guest from room {from} is sent there."
  }
}
