// A porter for tests who never dodges. It fetches the newcomer during the preview, waits at a
// waiting place until the courtyard is empty, and then dashes to a vacant room.
import ./announcement { Announcement }
import ./cart { Steering }
import ./lanes { waiting_places_of }
import ./round { Round }
import ./step { Room }
import ./vector { Vector }
import ./yard

pub data Plan { waiting_place: Vector, room: Room }

// The plan with the shortest dash, to a room that grants the first newcomer's wish if there is one.
pub fn Plan.new(announcement: Announcement) -> Plan {
  wish = Round.first(announcement).newcomer.wish
  rooms = wish?.rooms else announcement.stretch.vacancies(announcement.rule)
  waiting_places = waiting_places_of(announcement)
  plans = waiting_places.flat_map(waiting_place => rooms.map(room => Plan { waiting_place, room }))
  best = plans.min_by(plan => plan.waiting_place.distance_to(yard.mat_middle(plan.room)))
  best else panic("there's no waiting place, or no vacancy")
}

pub fn Plan.steer(self, round: Round) -> Steering { :toward(@goal(round)) }

pub fn Plan.goal(self, round: Round) -> Vector {
  if round.phase() == :preview and round.newcomer.whereabouts is :waiting(place) { return place }
  is_everyone_in = round.phase() != :preview and round.traffic.travelers(round.clock).is_empty()
  if is_everyone_in { yard.mat_middle(@room) } else { @waiting_place }
}
