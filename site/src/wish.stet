// A newcomer's wish to be housed by a friend, and who that friend can be.
import random
import ./lanes { is_dash_away }
import ./rule { after_steps, nobody_comes_to }
import ./step { Room }
import ./stretch { Journey }
import ./traffic { Announcement }
import ./vector { Vector }

// `rooms` are those of the stretch that would grant it, in order.
pub data Wish { friend: Journey, rooms: List<Room> }

// Two rooms are by each other if they're next door on the same wall, or face each other.
pub spec fn is_by(a: Int, b: Int) -> Bool {
  (column_a, column_b) = ((a - 1) / 2, (b - 1) / 2)
  if a % 2 == b % 2 { (column_a - column_b).abs() == 1 } else { column_a == column_b }
}

// The rooms that would house a newcomer by the guest who's going to `new_room`.
pub spec fn is_free_by(
  announcement: Announcement,
  housed: [Room],
  new_room: Int,
  room: Room,
) -> Bool {
  announcement.stretch.has(room)
    and is_by(room, new_room)
    and nobody_comes_to(announcement.rule, room)
    and not housed.has(room)
}

// Whether a newcomer could name the guest from `from`.
pub spec fn qualifies(
  announcement: Announcement,
  refuges: [Vector],
  housed: [Room],
  from: Room,
) -> Bool {
  to = after_steps(announcement.rule.steps, from)
  to != from and announcement.stretch.has(to) and any room: Room {
    is_free_by(announcement, housed, to, room) and refuges.any(place => is_dash_away(place, room))
  }
}

// The wish of a newcomer who appears once the rooms in `housed` have been filled.
pub fn make_wish(announcement: Announcement, refuges: [Vector], housed: [Room]) -> Wish? {
  if announcement.mood == :easygoing { return none }
  var rng = random.stream(announcement.wish_seed, housed.size)
  rng.choice(possible_wishes(announcement, refuges, housed))
}

// One wish for each guest who qualifies as a friend.
fn possible_wishes(announcement: Announcement, refuges: [Vector], housed: [Room]) -> List<Wish> {
  var wishes = List<Wish>()
  for to in announcement.stretch.first_room()..=announcement.stretch.last_room() {
    from = announcement.rule.origin(to) else continue
    rooms = free_rooms_by(announcement, housed, to)
    if from != to and rooms.any(room => refuges.any(place => is_dash_away(place, room))) {
      wishes.push(Wish { friend: Journey { from, to }, rooms })
    }
  }

  wishes
}

fn free_rooms_by(announcement: Announcement, housed: [Room], new_room: Room) -> List<Room> {
  facing = if new_room % 2 == 1 { new_room + 1 } else { new_room - 1 }
  var rooms = List<Room>()
  for room in [new_room - 2, facing, new_room + 2] {
    if announcement.stretch.has(room)
        and announcement.rule.leaves_vacant(room)
        and not housed.has(room) {
      rooms.push(room)
    }
  }

  rooms
}
