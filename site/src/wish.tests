import ./helpers/seed { page_seed }
import ./lanes { waiting_places_of }
import ./program { Program }
import ./rule { NearRoom, Rule, intruder }
import ./step { Step }
import ./stretch { Stretch }
import ./yard

// Each friend's room, with the rooms that would grant the wish.
fn choices(announcement: Announcement, housed: List<Room> = []) -> List<(Room, List<Room>)> {
  wishes = possible_wishes(announcement, waiting_places_of(announcement), housed)
  wishes.map(wish => (wish.friend.from, wish.rooms)).sorted()
}

fn friends(announcement: Announcement) -> List<Room> { choices(announcement).map(it => it.0) }

test "when everyone triples, the friend is from rooms 1 to 10, and room 32 doesn't count" {
  tripling = Program.night(0).announcement(4)
  expect friends(tripling) == [1, 2, 3, 4, 5, 6, 7, 8, 9, 10]
  expect choices(tripling)[6] == (7, [19, 22, 23]) and choices(tripling)[9] == (10, [28, 29])
}

test "a friend stops qualifying once the rooms by them have newcomers" {
  seventh = Program.night(0).announcement(7)
  expect choices(seventh) == [(9, [4]), (10, [3])]
  expect choices(seventh, housed: [4]) == [(10, [3])]
  expect choices(seventh, housed: [4, 3]) == []
}

test "a friend may start off the screen" {
  halving = Program.night(0).announcement(8)
  expect friends(halving) == [1, 3, 4, 5, 7, 9, 11, 13, 20, 36, 52]
  expect choices(halving).last() == (52, [25])
}

test "a guest who stays put isn't named" {
  expect choices(Program.night(0).announcement(3)) == [(13, [15]), (14, [16])]
}

test "nor is the guest behind the sign, though the room that they'd have had can grant a wish" {
  making_way = program.schedule(Rule { steps: [:make_way(13, 4)], sign: 13 }, Stretch {}, 1)
  expect choices(making_way) == [(14, [16, 17]), (15, [17])]
}

test "a friend needs one room that's near a waiting place, and then the others count too" {
  thirteenth = Program.night(page_seed).announcement(13)
  expect thirteenth.rule.steps == [:make_way(10, 3), :double]
  expect friends(thirteenth) == [1, 2, 3, 4, 5, 6, 7, 8, 9, 10]
  expect choices(thirteenth).last() == (10, [24, 25])
}

test "nobody qualifies if nobody moves to somewhere near a waiting place" {
  expect choices(Program.night(2).announcement(13)) == []
  crowded = program.schedule(Rule { steps: [:double, :double] }, Stretch { first_column: 15 }, 1)
  expect choices(crowded) == []
}

// A slow model, which tries every guest going forward, and finds their neighbors by the doors.
fn model_choices(announcement: Announcement, housed: [Room]) -> List<(Room, List<Room>)> {
  new_rooms = List.filled_by(700, i => announcement.rule.destination(i + 1))
  rooms: List<Room> = List.filled_by(30, i => announcement.stretch.first_room() + i)
  free = rooms.filter(room => not new_rooms.has(room) and not housed.has(room))
  waiting_places = waiting_places_of(announcement)
  var found = List<(Room, List<Room>)>()
  for i, to in new_rooms {
    if to == i + 1 or not rooms.has(to) { continue }
    near = free.filter(room => {
      way = yard.door(room) - yard.door(to)
      way.x == 0.0 or way.length() == yard.room_width
    })

    gaps =
      near.flat_map(room => waiting_places.map(place => place.distance_to(yard.mat_middle(room))))
    if gaps.any(gap => gap <= yard.room_width) { found.push((i + 1, near)) }
  }

  found
}

test "the friends and their rooms are those of a slow model, under any rule" (
  a: Step,
  more: [Step?; 2],
  stretch: Stretch,
  is_filled: [Bool; 30],
  asleep: NearRoom,
) {
  plain = Rule { steps: [a] + more.filter_map(it => it) }
  var rules: List<Rule> = [plain]
  if intruder(plain.steps, asleep) is none { rules.push(Rule { ..plain, sign: asleep }) }
  for rule in rules {
    announcement = program.schedule(rule, stretch, 1)
    housed = stretch.vacancies(rule).filter(room => is_filled[room % 30])
    expect choices(announcement, housed: housed) == model_choices(announcement, housed)
  }
}
