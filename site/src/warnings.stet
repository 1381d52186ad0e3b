// The desk's warning that a rehearsal's newcomers will have nowhere good to wait.
import ./enquiries { can_rehearse }
import ./game { Game }
import ./lanes { Lanes, is_any_dash_away }
import ./program { Wishes }
import ./rule { Rule, nobody_comes_to }
import ./step { Room }
import ./stretch { Stretch }
import ./vector { Vector }
import ./wording
import ./yard

pub table Warning    | words: Str {
  no_waiting_place   | wording.no_waiting_place
  far_from_vacancies | "Newcomers wait far from any vacancy. You may have to dodge."
}

pub fn warning(rule: Rule, stretch: Stretch) -> Warning? {
  // It says that no place was found just when the first newcomer would start aboard.
  spec opening = Game(:rehearsal(rule, stretch, :off)).round
  claim (result == :no_waiting_place)
    == (can_rehearse(rule, stretch) and opening.newcomer.whereabouts is :aboard)

  // It's silent only if there's nothing to rehearse, or a porter can wait by a vacancy.
  spec found = Lanes(stretch.journeys(rule)).waiting_places(stretch)
  claim (result is none)
    == (not can_rehearse(rule, stretch)
      or any place in found { is_near_vacancy(place, rule, stretch) })

  if not can_rehearse(rule, stretch) { return none }
  places = Lanes(stretch.journeys(rule)).waiting_places(stretch)
  if places.is_empty() { return :no_waiting_place }
  if is_any_dash_away(places, stretch.vacancies(rule)) { none } else { :far_from_vacancies }
}

spec fn is_near_vacancy(place: Vector, rule: Rule, stretch: Stretch) -> Bool {
  any room: Room {
    stretch.has(room)
      and nobody_comes_to(rule, room)
      and place.distance_to(yard.mat_middle(room)) <= yard.room_width
  }
}

// The warning is as true of a rehearsal's later rounds as of its first, with wishes or without.
pub proof fn warning_holds_in_every_round(
  rule: Rule,
  stretch: Stretch,
  wishes: Wishes,
  game: Game,
) {
  require game.program == :rehearsal(rule, stretch, wishes)

  spec places = Lanes(game.round.traffic.journeys).waiting_places(stretch)
  spec is_any_near = any place in places { is_near_vacancy(place, rule, stretch) }

  // It says what the search found, and is silent only if a porter can wait by a vacancy.
  claim (warning(rule, stretch) is none) == (not can_rehearse(rule, stretch) or is_any_near)
  claim (warning(rule, stretch) == :no_waiting_place)
    == (can_rehearse(rule, stretch) and places.is_empty())

  // No newcomer is ever seen waiting where a warning said that they wouldn't.
  claim if game.round.newcomer.whereabouts is :waiting(place)
      and warning(rule, stretch) is some(given) {
    given == :far_from_vacancies and not is_near_vacancy(place, rule, stretch)
  }
}
