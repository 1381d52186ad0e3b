// The part of the hotel that's on the screen, and the guests who pass through it.
//
// Odd rooms line one side of the courtyard and even rooms the other, like houses in a street, so
// each column has two rooms that face each other.
import ./rule { Rule, after_rule, nobody_comes_to }
import ./step { AnyRoom, Room }

pub const column_count = 15

// The game goes no further along the hotel than this, since the crowds get too fast to dodge.
pub const farthest_column = 15

pub type FirstColumn = Int where 0 <= it <= farthest_column

pub data Stretch { first_column: FirstColumn = 0 }

pub data Journey { key from: Room, to: Room }

pub fn Stretch.first_room(self) -> Room { @first_column * 2 + 1 }
pub fn Stretch.last_room(self) -> Room { (@first_column + column_count) * 2 }
pub fn Stretch.has(self, room: Int) -> Bool { @first_room() <= room <= @last_room() }

// Half of one more column shows at each edge of the screen.
fn Stretch.first_in_sight(self) -> Int { @first_room() - 2 }
fn Stretch.last_in_sight(self) -> Room { @last_room() + 2 }

// A guest is seen unless they stay put, or both of their rooms are off the same edge.
spec fn is_seen(stretch: Stretch, from: Int, to: Int) -> Bool {
  from != to
    and not (from < stretch.first_in_sight() and to < stretch.first_in_sight())
    and not (from > stretch.last_in_sight() and to > stretch.last_in_sight())
}

// Every journey that begins, ends or passes by on the screen.
pub fn Stretch.journeys(self, rule: Rule) -> List<Journey> {
  claim every journey in result {
    journey.to == after_rule(rule, journey.from) and is_seen(self, journey.from, journey.to)
  }

  claim every room: AnyRoom {
    if room.number >= 1 and is_seen(self, room.number, after_rule(rule, room.number)) {
      any journey in result { journey.from == room.number }
    }
  }

  // However far the sight goes, it takes in everyone who leaves, enters or passes these rooms.
  claim every room: AnyRoom {
    (from, to) = (room.number, after_rule(rule, room.number))
    if from >= 1
        and from != to
        and max(from, to) >= @first_room()
        and min(from, to) <= @last_room() {
      any journey in result { journey.from == from }
    }
  }

  // No guest is listed twice.
  claim every later in 0..result.size {
    every earlier in 0..later { result[earlier].from != result[later].from }
  }

  // A journey that's seen has at least one end before the far edge, so this search is finite.
  var journeys = List<Journey>()
  for room in 1..=@last_in_sight() {
    invariant every other: AnyRoom {
      reached = after_rule(rule, other.number)
      if other.number >= 1
          and is_seen(self, other.number, reached)
          and (other.number < room or (other.number > @last_in_sight() and reached < room)) {
        any journey in journeys { journey.from == other.number }
      }
    }

    invariant every journey in journeys {
      journey.to == after_rule(rule, journey.from)
        and if journey.from > @last_in_sight() { journey.to < room } else { journey.from < room }
    }

    to = rule.destination(room)
    if to != room and max(room, to) >= @first_in_sight() {
      journeys.push(Journey { from: room, to })
    }

    if rule.origin(room) is some(from) and from > @last_in_sight() {
      journeys.push(Journey { from, to: room })
    }
  }

  journeys
}

// The rooms of this stretch that the rule leaves empty.
pub fn Stretch.vacancies(self, rule: Rule) -> List<Room> {
  claim every room: Room {
    result.has(room) == (@has(room) and nobody_comes_to(rule, room))
  }

  var rooms = List<Room>()
  for room in @first_room()..=@last_room() {
    if rule.leaves_vacant(room) { rooms.push(room) }
  }

  rooms
}
