// One sentence of an announcement, such as "double your room number".

pub type Room = Int where it >= 1

// The limits on these keep an announcement short enough to read at a glance.
pub type Distance = Int where 1 <= it <= 9
pub type BlockSize = Int where 2 <= it <= 12

pub type Step =
  | add(distance: Distance)
  | make_way(first: Room, distance: Distance)
  | double
  | double_less_one
  | triple
  | double_evens
  | reverse_blocks(size: BlockSize)
  | halve_fours

// A room whose number may be of any size. Claims range over these, since an Int stops at 64 bits
// and the hotel doesn't.
pub spec data AnyRoom { number: Int }

// What each step means.
pub spec fn after_step(step: Step, n: Int) -> Int {
  claim if n >= 1 { result >= 1 }

  match step {
    :add(distance) => n + distance
    :make_way(first, distance) => if n >= first { n + distance } else { n }
    :double => 2 * n
    :double_less_one => 2 * n - 1
    :triple => 3 * n
    :double_evens => if n % 2 == 0 { 2 * n } else { n }
    :reverse_blocks(size) => (n - 1) / size * size + size - (n - 1) % size
    :halve_fours => if n % 4 == 0 { n / 2 } else { 2 * n + 1 }
  }
}

pub proof fn step_keeps_guests_apart(step: Step, a: Int, b: Int) {
  require a >= 1, b >= 1, a != b
  claim after_step(step, a) != after_step(step, b)
}

// Where the guest in `room` goes.
pub fn Step.destination(self, room: Room) -> Room {
  claim result == after_step(self, room)

  match self {
    :add(distance) => room + distance
    :make_way(first, _) if room < first => room
    :make_way(_, distance) => room + distance
    :double => room * 2
    :double_less_one => room * 2 - 1
    :triple => room * 3
    :double_evens if room % 2 == 1 => room
    :double_evens => room * 2
    :reverse_blocks(size) => mirrored(room, size)
    :halve_fours if room % 4 == 0 => room / 2
    :halve_fours => room * 2 + 1
  }
}

// The room whose guest comes to `room`, or none if nobody does.
pub fn Step.origin(self, room: Room) -> Room? {
  claim if result is some(origin) { after_step(self, origin) == room }
  claim every other: AnyRoom {
    if other.number >= 1 and after_step(self, other.number) == room { result == other.number }
  }

  match self {
    :add(distance) if room > distance => room - distance
    :make_way(first, _) if room < first => room
    :make_way(first, distance) if room - distance >= first => room - distance
    :double if room % 2 == 0 => room / 2
    :double_less_one if room % 2 == 1 => room / 2 + 1
    :triple if room % 3 == 0 => room / 3
    :double_evens if room % 2 == 1 => room
    :double_evens if room % 4 == 0 => room / 2
    :reverse_blocks(size) => mirrored(room, size)
    :halve_fours if room % 2 == 0 => room * 2
    :halve_fours if room % 8 != 1 => room / 2
    else => none
  }
}

// The room that's as far from the end of its block as `room` is from the start.
fn mirrored(room: Room, size: BlockSize) -> Room {
  rooms_before = (room - 1) % size
  rooms_after = size - 1 - rooms_before
  room - rooms_before + rooms_after
}
