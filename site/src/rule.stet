// An announcement: steps that every guest applies to their room number, one after another.
import ./step { AnyRoom, Room, Step, after_step, step_keeps_guests_apart }

pub data Rule { steps: List<Step> }

// What a list of steps means.
pub spec fn after_steps(steps: [Step], n: Int) -> Int {
  claim if n >= 1 { result >= 1 }

  last = steps.last() else return n
  after_step(last, after_steps(steps[..steps.size - 1], n))
}

// What it means for a room to be vacant: no room in the whole hotel maps to it.
pub spec fn nobody_comes_to(rule: Rule, room: Int) -> Bool {
  every other: AnyRoom {
    other.number < 1 or after_steps(rule.steps, other.number) != room
  }
}

// No announcement, however many steps it has, sends two guests to the same room.
pub proof fn no_room_is_shared(steps: [Step], a: Int, b: Int) {
  require a >= 1, b >= 1, a != b
  claim after_steps(steps, a) != after_steps(steps, b)

  if steps.last() is some(last) {
    earlier = steps[..steps.size - 1]
    no_room_is_shared(earlier, a, b)

    // The earlier steps have kept these two apart, and the last step does too.
    step_keeps_guests_apart(last, after_steps(earlier, a), after_steps(earlier, b))
  }
}

// Where the guest in `room` ends up.
pub fn Rule.destination(self, room: Room) -> Room {
  claim result == after_steps(@steps, room)

  var reached = room
  for step in @steps { reached = step.destination(reached) }

  reached
}

// The room whose guest ends up in `room`, or none if nobody does. It undoes the steps instead of
// searching, so it finds a guest who starts any distance away.
pub fn Rule.origin(self, room: Room) -> Room? {
  claim if result is some(origin) { after_steps(@steps, origin) == room }
  claim every other: AnyRoom {
    if other.number >= 1 and after_steps(@steps, other.number) == room { result == other.number }
  }

  claim (result is none) == nobody_comes_to(self, room)

  undo(@steps, room)
}

fn undo(steps: [Step], room: Room) -> Room? {
  claim if result is some(origin) { after_steps(steps, origin) == room }
  claim every other: AnyRoom {
    if other.number >= 1 and after_steps(steps, other.number) == room { result == other.number }
  }

  last = steps.last() else return room
  undo(steps[..steps.size - 1], try last.origin(room))
}

pub fn Rule.leaves_vacant(self, room: Room) -> Bool {
  claim result == nobody_comes_to(self, room)

  @origin(room) is none
}
