// The answers that the manager's desk gives about a rule.
import ./rule { Rule, nobody_comes_to }
import ./step { Room }
import ./stretch { Stretch }
import ./wording

// Three steps can multiply a number by a little over 27, and the answer has to fit in an Int.
const largest_room = 1_000_000_000_000_000

pub fn vacancy_summary(rule: Rule, stretch: Stretch) -> Text {
  rooms = stretch.vacancies(rule)
  among = "from {stretch.first_room()} to {stretch.last_room()}"
  if rooms.is_empty() { return "No room {among} is left vacant." }
  "Vacant {among}: {wording.room_list(rooms)}"
}

pub fn can_rehearse(rule: Rule, stretch: Stretch) -> Bool {
  claim result == any room: Room { stretch.has(room) and nobody_comes_to(rule, room) }

  not stretch.vacancies(rule).is_empty()
}

// What happens to the room whose number someone has typed.
pub fn about_room(rule: Rule, typed: Str) -> Text {
  if typed.is_blank() { return "Any room will do, however far off the screen it is." }
  room =
    read_asked_room(typed) else return "Type a whole number from 1 to {largest_room.with_commas()}."
  "{arrival(rule, room)} {departure(rule, room)}".trim()
}

fn read_asked_room(typed: Str) -> Room? {
  written = typed.trim().replace(" ", ",")
  groups = (written.strip_prefix("+") else written).split(',').list()
  is_in_threes = 1 <= groups[0].size <= 3 and groups[1..].all(group => group.size == 3)
  if groups.size > 1 and not is_in_threes { return none }
  number = try groups.join("").bytes.parse_digits(10)
  if 1 <= number <= largest_room { number } else { none }
}

fn arrival(rule: Rule, room: Room) -> Text {
  name = "Room {room.with_commas()}"
  match rule.origin(room) {
    none => "{name} will be vacant."
    some(from) if from == room => "{name} keeps its guest."
    some(from) => "{name} gets the guest from {from.with_commas()}."
  }
}

fn departure(rule: Rule, room: Room) -> Text {
  to = rule.destination(room)
  if to == room { "" } else { "Its own guest goes to {to.with_commas()}." }
}
