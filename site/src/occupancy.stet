// Who is in each room at each moment of an announcement.
import ./announcement { Announcement }
import ./rule { after_rule, nobody_comes_to }
import ./step { Room }
import ./stretch { Journey }
import ./traffic { Traffic }

pub type Occupant = guest(from: Room) | newcomer | coach_party | nobody

pub fn occupant(announcement: Announcement, clock: Int, housed: [Room], room: Room) -> Occupant {
  spec phase = announcement.timetable.phase(clock)

  // The hotel is full before each move, and full again after it.
  claim if phase == :preview { result == :guest(room) }
  claim if phase == :closed { result != :nobody }
  claim if phase != :preview and result is :guest(from) {
    after_rule(announcement.rule, from) == room
  }

  claim if result is :newcomer | :coach_party { nobody_comes_to(announcement.rule, room) }

  // A room that's taken is empty just while its guest is on the way.
  claim every from: Room {
    if phase != :preview and after_rule(announcement.rule, from) == room {
      is_on_the_way = from != room and clock < announcement.timetable.arrival()
      if is_on_the_way { result == :nobody } else { result == :guest(from) }
    }
  }

  // A newcomer shows exactly where one was housed, and the coach party takes only what's left.
  spec is_vacated = phase != :preview and nobody_comes_to(announcement.rule, room)
  claim (result == :newcomer) == (is_vacated and housed.has(room))
  claim (result == :coach_party) == (is_vacated and not housed.has(room) and phase == :closed)

  timetable = announcement.timetable
  if timetable.phase(clock) == :preview { return :guest(room) }
  if announcement.rule.origin(room) is some(from) {
    return if from == room or clock >= timetable.arrival() { :guest(from) } else { :nobody }
  }

  if housed.has(room) { return :newcomer }
  if timetable.phase(clock) == :closed { :coach_party } else { :nobody }
}

// No guest vanishes or is seen twice. Once the preview is over, each is either in the courtyard or
// in their new room.
pub proof fn guest_is_in_one_place(traffic: Traffic, journey: Journey, clock: Int, housed: [Room]) {
  require traffic.journeys.has(journey), traffic.announcement.timetable.phase(clock) != :preview
  claim (occupant(traffic.announcement, clock, housed, journey.to) == :guest(journey.from))
    != (any out in traffic.travelers(clock) { out.journey == journey and out.place == 0 })
}

// The guest behind the sign is in bed at every moment. No path or bag leaves their room, and nobody
// comes to it.
pub proof fn sleeper_is_undisturbed(traffic: Traffic, room: Room, clock: Int, housed: [Room]) {
  require traffic.announcement.rule.sign == room, clock >= 0
  claim occupant(traffic.announcement, clock, housed, room) == :guest(room)
  claim not nobody_comes_to(traffic.announcement.rule, room)
  claim every journey in traffic.journeys { journey.from != room and journey.to != room }
  claim every out in traffic.travelers(clock) { out.journey.from != room }

  prove traffic.announcement.rule.origin(room) == room
}
