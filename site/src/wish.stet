// A newcomer's wish to be housed by a friend, and who that friend can be.
import random
import ./announcement { Announcement }
import ./lanes { is_any_dash_away, is_dash_away }
import ./rule { after_rule, nobody_comes_to }
import ./step { Room }
import ./stretch { Journey }
import ./vector { Vector }

// `rooms` are those of the stretch that would grant it, in order.
pub data Wish { friend: Journey, rooms: List<Room> }

// Two rooms are by each other if they're next door on the same wall, or face each other.
pub spec fn is_by(a: Int, b: Int) -> Bool {
  (column_a, column_b) = ((a - 1) / 2, (b - 1) / 2)
  if a % 2 == b % 2 { (column_a - column_b).abs() == 1 } else { column_a == column_b }
}

// The rooms that would house a newcomer by the guest who's going to `new_room`.
pub spec fn is_free_by(
  announcement: Announcement,
  housed: [Room],
  new_room: Int,
  room: Room,
) -> Bool {
  announcement.stretch.has(room)
    and is_by(room, new_room)
    and nobody_comes_to(announcement.rule, room)
    and not housed.has(room)
}

// Whether a newcomer could name the guest from `from`.
pub spec fn qualifies(
  announcement: Announcement,
  waiting_places: [Vector],
  housed: [Room],
  from: Room,
) -> Bool {
  to = after_rule(announcement.rule, from)
  to != from
    and announcement.stretch.first_room() <= to <= announcement.stretch.last_room()
    and any room: Room {
      is_free_by(announcement, housed, to, room)
        and waiting_places.any(place => is_dash_away(place, room))
    }
}

// The friend qualifies, and the wish has the right answers for them.
pub spec fn is_sound(
  wish: Wish,
  announcement: Announcement,
  waiting_places: [Vector],
  housed: [Room],
) -> Bool {
  qualifies(announcement, waiting_places, housed, wish.friend.from)
    and wish.friend.to == after_rule(announcement.rule, wish.friend.from)
    and every room: Room {
      wish.rooms.has(room) == is_free_by(announcement, housed, wish.friend.to, room)
    }
}

pub spec fn is_worth_wishing(
  announcement: Announcement,
  waiting_places: [Vector],
  housed: [Room],
) -> Bool {
  announcement.mood != :easygoing
    and any from: Room { qualifies(announcement, waiting_places, housed, from) }
}

pub fn Wish.is_by_friend(self, room: Room) -> Bool {
  claim result == is_by(room, @friend.to)

  neighbors(@friend.to).has(room)
}

// The wish of a newcomer who appears once the rooms in `housed` have been filled.
pub fn make_wish(announcement: Announcement, waiting_places: [Vector], housed: [Room]) -> Wish? {
  claim (result is not none) == is_worth_wishing(announcement, waiting_places, housed)
  claim if result is some(wish) { is_sound(wish, announcement, waiting_places, housed) }

  if announcement.mood == :easygoing { return none }
  wishes = possible_wishes(announcement, waiting_places, housed)
  var rng = random.stream(announcement.wish_seed, housed.size)
  if wishes.is_empty() { none } else { wishes[rng.below(wishes.size)] }
}

// One wish for each guest who qualifies as a friend.
fn possible_wishes(
  announcement: Announcement,
  waiting_places: [Vector],
  housed: [Room],
) -> List<Wish> {
  claim every wish in result { is_sound(wish, announcement, waiting_places, housed) }
  claim every from: Room {
    if qualifies(announcement, waiting_places, housed, from) {
      any wish in result { wish.friend.from == from }
    }
  }

  var wishes = List<Wish>()
  for to in announcement.stretch.first_room()..=announcement.stretch.last_room() {
    invariant every other: Room {
      if qualifies(announcement, waiting_places, housed, other)
          and after_rule(announcement.rule, other) < to {
        any wish in wishes { wish.friend.from == other }
      }
    }

    from = announcement.rule.origin(to) else continue
    rooms = free_rooms_by(announcement, housed, to)
    if from != to and is_any_dash_away(waiting_places, rooms) {
      wishes.push(Wish { friend: Journey { from, to }, rooms })
    }
  }

  wishes
}

fn free_rooms_by(announcement: Announcement, housed: [Room], new_room: Room) -> List<Room> {
  claim every room: Room {
    result.has(room) == is_free_by(announcement, housed, new_room, room)
  }

  var rooms = List<Room>()
  for room in neighbors(new_room) {
    if announcement.stretch.has(room)
        and announcement.rule.leaves_vacant(room)
        and not housed.has(room) {
      rooms.push(room)
    }
  }

  rooms
}

// For rooms 1 and 2, the first of these is no room at all.
fn neighbors(room: Room) -> [Int; 3] {
  [room - 2, if room % 2 == 1 { room + 1 } else { room - 1 }, room + 2]
}
