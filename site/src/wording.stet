// How a rule is put into words.
import ./rule { Rule }
import ./step { Room, Step }

// The desk warns of this, and the rehearsal's advice says it again.
pub const no_waiting_place = "No waiting place was found, so newcomers climb straight aboard."

pub fn sentence(step: Step) -> Text {
  match step {
    :add(distance) => "Move up {distance.with_noun("room")}"
    :make_way(first, distance) => "From room {first} on, move up {distance}"
    :double => "Double your number"
    :double_less_one => "Double, and take away 1"
    :triple => "Triple your number"
    :double_evens => "Evens double, odds stay"
    :reverse_blocks(size) => "Reverse each block of {size}"
    :halve_fours => "Multiples of 4 halve, the rest double and add 1"
  }
}

// The same words, to follow "then".
pub fn clause(step: Step) -> Text { sentence(step).lower_ascii() }

pub fn formula(step: Step) -> Text {
  match step {
    :add(distance) => "n → n + {distance}"
    :make_way(first, distance) => "n → n + {distance} if n ≥ {first}"
    :double => "n → 2n"
    :double_less_one => "n → 2n − 1"
    :triple => "n → 3n"
    :double_evens => "n → 2n if n is even"
    :reverse_blocks(size) => "1…{size} → {size}…1, and so on"
    :halve_fours => "n → n ÷ 2 if 4 divides n, else 2n + 1"
  }
}

pub fn sign_on(room: Room) -> Text { "Room {room}: do not disturb" }

// The whole rule on one line, as in "Double your number; then move up 3 rooms".
pub fn summary(rule: Rule) -> Text {
  var words = ""
  for i, step in rule.steps {
    words.add(if i == 0 { sentence(step) } else { "; then {clause(step)}" })
  }

  if rule.sign is some(room) { words.add(". {sign_on(room)}") }
  words
}

// One guest's number after each step, as in "5 → 10 → 13".
pub fn worked_example(rule: Rule, room: Room) -> Text {
  if rule.sign == room { return "{room} → {room}" }
  var reached = room, words = "{room}"
  for step in rule.steps {
    reached = step.destination(reached)
    words.add(" → {reached}")
  }

  words
}

pub fn room_list(rooms: [Room]) -> Text { rooms.map(room => "{room}").join(", ") }
