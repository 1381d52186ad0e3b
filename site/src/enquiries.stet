// The answers that the manager's desk gives about a rule.
import ./game { Game }
import ./lanes { Lanes }
import ./rule { Rule, nobody_comes_to }
import ./step { Room }
import ./stretch { Stretch }
import ./vector { Vector }
import ./wording
import ./yard

// Three steps can multiply a number by a little over 27, and the answer has to fit in an Int.
const largest_room = 1_000_000_000_000_000

pub fn vacancy_summary(rule: Rule, stretch: Stretch) -> Text {
  rooms = stretch.vacancies(rule)
  among = "from {stretch.first_room()} to {stretch.last_room()}"
  if rooms.is_empty() { return "No room {among} is left vacant." }
  "Vacant {among}: {wording.room_list(rooms)}"
}

pub fn can_rehearse(rule: Rule, stretch: Stretch) -> Bool {
  claim result == any room: Room { stretch.has(room) and nobody_comes_to(rule, room) }

  not stretch.vacancies(rule).is_empty()
}

pub table Warning    | words: Str {
  no_waiting_place   | "No waiting place was found, so newcomers climb straight aboard."
  far_from_vacancies | "Newcomers wait far from any vacancy. You may have to dodge."
}

// What's amiss with a rehearsal's waiting places. This asks the rehearsal itself.
pub fn warning(rule: Rule, stretch: Stretch) -> Warning? {
  spec opening = Game(:rehearsal(rule, stretch, none)).round
  claim (result == :no_waiting_place)
    == (can_rehearse(rule, stretch) and opening.newcomer is :aboard)

  if not can_rehearse(rule, stretch) { return none }
  round = Game(:rehearsal(rule, stretch, none)).round
  if not round.has_waiting_place() { return :no_waiting_place }
  if round.has_waiting_place_by_vacancy() { none } else { :far_from_vacancies }
}

spec fn is_near_vacancy(place: Vector, rule: Rule, stretch: Stretch) -> Bool {
  any room: Room {
    stretch.has(room)
      and nobody_comes_to(rule, room)
      and place.distance_to(yard.mat_middle(room)) <= yard.room_width
  }
}

// The warning is as true of a rehearsal's later rounds as of its first, with wishes or without.
pub proof fn warning_holds_in_every_round(rule: Rule, stretch: Stretch, seed: Int?, game: Game) {
  require game.program == :rehearsal(rule, stretch, seed)

  spec places = Lanes(game.round.traffic).waiting_places(stretch)
  spec is_any_near = any place in places { is_near_vacancy(place, rule, stretch) }

  // It says what the search found, and is silent only if a porter can wait by a vacancy.
  claim (warning(rule, stretch) is none) == (not can_rehearse(rule, stretch) or is_any_near)
  claim (warning(rule, stretch) == :no_waiting_place)
    == (can_rehearse(rule, stretch) and places.is_empty())

  // No newcomer is ever seen waiting where a warning said that they wouldn't.
  claim if game.round.newcomer is :waiting(place) and warning(rule, stretch) is some(given) {
    given == :far_from_vacancies and not is_near_vacancy(place, rule, stretch)
  }
}

// What happens to the room whose number someone has typed.
pub fn about_room(rule: Rule, typed: Str) -> Text {
  if typed.is_blank() { return "Any room will do, however far off the screen it is." }
  room =
    read_asked_room(typed) else return "Type a whole number from 1 to {largest_room.with_commas()}."
  "{arrival(rule, room)} {departure(rule, room)}".trim()
}

fn read_asked_room(typed: Str) -> Room? {
  written = typed.trim().replace(" ", ",")
  groups = (written.strip_prefix("+") else written).split(',').list()
  is_in_threes = 1 <= groups[0].size <= 3 and groups[1..].all(group => group.size == 3)
  if groups.size > 1 and not is_in_threes { return none }
  number = try groups.join("").bytes.parse_digits(10)
  if 1 <= number <= largest_room { number } else { none }
}

fn arrival(rule: Rule, room: Room) -> Text {
  name = "Room {room.with_commas()}"
  match rule.origin(room) {
    none => "{name} will be vacant."
    some(from) if from == room => "{name} keeps its guest."
    some(from) => "{name} gets the guest from {from.with_commas()}."
  }
}

fn departure(rule: Rule, room: Room) -> Text {
  to = rule.destination(room)
  if to == room { "" } else { "Its own guest goes to {to.with_commas()}." }
}
