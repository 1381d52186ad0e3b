// Who is in each room at each moment of an announcement.
import ./rule { after_steps, nobody_comes_to }
import ./step { Room }
import ./traffic { Announcement }

pub type Occupant = guest(from: Room) | newcomer | coach_party | nobody

pub fn occupant(announcement: Announcement, clock: Int, housed: [Room], room: Room) -> Occupant {
  spec phase = announcement.timetable.phase(clock)

  // The hotel is full before each move, and full again after it.
  claim if phase == :preview { result == :guest(room) }
  claim if phase == :closed { result != :nobody }
  claim if phase != :preview and result is :guest(from) {
    after_steps(announcement.rule.steps, from) == room
  }

  claim if result is :newcomer | :coach_party { nobody_comes_to(announcement.rule, room) }

  timetable = announcement.timetable
  if timetable.phase(clock) == :preview { return :guest(room) }
  if announcement.rule.origin(room) is some(from) {
    return if from == room or clock >= timetable.arrival() { :guest(from) } else { :nobody }
  }

  if housed.has(room) { return :newcomer }
  if timetable.phase(clock) == :closed { :coach_party } else { :nobody }
}
