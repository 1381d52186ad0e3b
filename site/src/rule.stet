// An announcement: steps that every guest applies to their room number, one after another.
import ./step { AnyRoom, Room, Step, after_step, step_keeps_guests_apart }

// `sign` is the room with the "Do not disturb" sign, whose guest sleeps through the steps.
pub data Rule { steps: List<Step>, sign: Room? = none }
  where if sign is some(room) { intruder(steps, room) is none } else { true }

// What a list of steps means.
pub spec fn after_steps(steps: [Step], n: Int) -> Int {
  claim if n >= 1 { result >= 1 }

  last = steps.last() else return n
  after_step(last, after_steps(steps[..steps.size - 1], n))
}

// What a rule means.
pub spec fn after_rule(rule: Rule, n: Int) -> Int {
  claim if n >= 1 { result >= 1 }

  if rule.sign is some(room) and room == n { n } else { after_steps(rule.steps, n) }
}

// What it takes for a room's guest to stay and not share, while everyone else follows the steps.
pub spec fn no_other_guest_comes_to(steps: [Step], room: Int) -> Bool {
  every other: AnyRoom {
    other.number < 1 or other.number == room or after_steps(steps, other.number) != room
  }
}

// What it means for a room to be vacant: no room in the whole hotel maps to it.
pub spec fn nobody_comes_to(rule: Rule, room: Int) -> Bool {
  every other: AnyRoom { other.number < 1 or after_rule(rule, other.number) != room }
}

// No announcement, however many steps it has, sends two guests to the same room.
pub proof fn no_room_is_shared(rule: Rule, a: Int, b: Int) {
  require a >= 1, b >= 1, a != b
  claim after_rule(rule, a) != after_rule(rule, b)

  steps_keep_guests_apart(rule.steps, a, b)
}

proof fn steps_keep_guests_apart(steps: [Step], a: Int, b: Int) {
  require a >= 1, b >= 1, a != b
  claim after_steps(steps, a) != after_steps(steps, b)

  if steps.last() is some(last) {
    earlier = steps[..steps.size - 1]
    steps_keep_guests_apart(earlier, a, b)

    // The earlier steps have kept these two apart, and the last step does too.
    step_keeps_guests_apart(last, after_steps(earlier, a), after_steps(earlier, b))
  }
}

// The room of another guest whom the steps send to `room`.
pub fn intruder(steps: [Step], room: Room) -> Room? {
  claim (result is none) == no_other_guest_comes_to(steps, room)
  claim if result is some(from) { from != room and after_steps(steps, from) == room }

  from = try undo(steps, room)
  if from == room { none } else { from }
}

// Where the guest in `room` ends up.
pub fn Rule.destination(self, room: Room) -> Room {
  claim result == after_rule(self, room)

  // A sign stops just its own guest.
  claim result == if @sign == room { room } else { after_steps(@steps, room) }

  if @sign == room { return room }
  var reached = room
  for step in @steps { reached = step.destination(reached) }

  reached
}

// The room whose guest ends up in `room`, or none if nobody does. It undoes the steps instead of
// searching, so it finds a guest who starts any distance away.
pub fn Rule.origin(self, room: Room) -> Room? {
  claim if result is some(origin) { after_rule(self, origin) == room }
  claim every other: AnyRoom {
    if other.number >= 1 and after_rule(self, other.number) == room { result == other.number }
  }

  claim (result is none) == nobody_comes_to(self, room)

  if @sign == room { return room }
  from = try undo(@steps, room)
  if @sign == from { none } else { from }
}

fn undo(steps: [Step], room: Room) -> Room? {
  claim if result is some(origin) { after_steps(steps, origin) == room }
  claim every other: AnyRoom {
    if other.number >= 1 and after_steps(steps, other.number) == room { result == other.number }
  }

  last = steps.last() else return room
  undo(steps[..steps.size - 1], try last.origin(room))
}

pub fn Rule.leaves_vacant(self, room: Room) -> Bool {
  claim result == nobody_comes_to(self, room)

  @origin(room) is none
}
