// The rules that `Round.advance` is proved to keep, with a function for each subject. They compare
// the round before a moment with the round after it, and the events that were reported.
part of round

spec fn keeps_bumping_rules(before: Round, after: Round, events: [Event]) -> Bool {
  // Anyone who touches the cart bumps it, unless it's still dazed.
  is_touched = after.traffic.touching(after.cart.position, cart.radius, after.clock) is not none
  bumps_if_touched =
    events.any(it => it is :bumped(_)) == (after.clock >= before.dazed_until and is_touched)

  // That's only ever after the preview, and by someone whose path it showed.
  was_previewed = every event in events {
    if event is :bumped(journey) {
      after.traffic.journeys.has(journey) and after.phase() != :preview
    }
  }

  bumps_if_touched and was_previewed
}

spec fn keeps_riding_rules(before: Round, after: Round, events: [Event]) -> Bool {
  // A newcomer who's waiting boards once the cart comes near.
  boards_if_near = events.has(:boarded) == is_boarding(before, after)

  // The register gains just the room that's reported, and the newcomer leaves the cart only for it.
  is_registered = every room: Room {
    if events.has(:housed(room)) { after.register.housed == before.register.housed + [room] }
  }

  rides_until_housed = if has_housing(events) {
    not has_passenger(after) or not after.has_waiting_place()
  } else {
    after.register.housed == before.register.housed
      and has_passenger(after) == (has_passenger(before) or events.has(:boarded))
  }

  boards_if_near and is_registered and rides_until_housed
}

spec fn has_passenger(round: Round) -> Bool { round.newcomer.whereabouts is :aboard }
spec fn has_housing(events: [Event]) -> Bool { events.any(it => it is :housed(_)) }

spec fn is_boarding(before: Round, after: Round) -> Bool {
  before.newcomer.whereabouts is :waiting(place)
    and not (place.distance_to(after.cart.position) > boarding_distance)
}

spec fn keeps_knocking_rules(before: Round, after: Round, time: Int, events: [Event]) -> Bool {
  // Nobody is housed or turned away from an empty cart, at a shut door, or at another room's mat.
  answers_only_if_there = every event in events {
    if event is :housed(room) | :declined(room) | :refused(room, _) {
      has_passenger(before) and after.phase() == :open and yard.mat_at(after.cart.position) == room
    }
  }

  // A knock adds up while the porter stays, and starts again if they leave.
  adds_up = every room: Room {
    waited = time_knocked(before, room) + time
    goes_on = is_knocking(before, after, room) and waited < knock_time
    time_knocked(after, room) == if goes_on { waited } else { 0 }
  }

  // A door counts as having turned the porter away only once it has.
  remembers_only_answers = every room in after.refused {
    before.refused.has(room) or is_answered(before, after, time, room)
  }

  answers_only_if_there and adds_up and remembers_only_answers
}

spec fn is_knocking(before: Round, after: Round, room: Room) -> Bool {
  (has_passenger(before) or is_boarding(before, after))
    and after.phase() == :open
    and yard.mat_at(after.cart.position) == room
    and not (after.cart.velocity.length() > knocking_speed)
    and not has_answered(before, room)
}

spec fn has_answered(round: Round, room: Room) -> Bool {
  round.refused.has(room) or round.newcomer.declined.has(room) or round.register.housed.has(room)
}

spec fn time_knocked(round: Round, room: Room) -> Int {
  if round.knock is some(knock) and knock.room == room { knock.time } else { 0 }
}

spec fn is_answered(before: Round, after: Round, time: Int, room: Room) -> Bool {
  is_knocking(before, after, room) and time_knocked(before, room) + time >= knock_time
}

spec fn keeps_vacancy_rules(before: Round, after: Round, time: Int, events: [Event]) -> Bool {
  // A door that answers takes the newcomer if its room is vacant, unless they insist on another.
  houses_if_vacant = every room: Room {
    events.has(:housed(room))
      == (is_offered(before, after, time, room) and not would_decline(before, room))
  }

  // If it isn't vacant, it says who's coming.
  refuses_if_taken = every room: Room {
    every from: Room {
      is_coming = after_rule(after.rule(), from) == room
      events.has(:refused(room, from)) == (is_answered(before, after, time, room) and is_coming)
    }
  }

  houses_if_vacant and refuses_if_taken
}

spec fn is_offered(before: Round, after: Round, time: Int, room: Room) -> Bool {
  is_answered(before, after, time, room) and nobody_comes_to(after.rule(), room)
}

spec fn keeps_wishing_rules(before: Round, after: Round, events: [Event]) -> Bool {
  // A tip comes exactly with a housing by the friend, and goes in the register.
  tips_if_granted = every room: Room {
    events.has(:tipped(room)) == (events.has(:housed(room)) and is_by_friend(before, room))
  }

  is_registered = every room: Room {
    if events.has(:tipped(room)) { after.register.tipped == before.register.tipped + [room] }
  }

  // A wish lasts until its newcomer is housed.
  lasts = has_housing(events) or identical(after.newcomer.wish, before.newcomer.wish)

  // Whether it's explained is settled as the doors close, and stays so for the time to read.
  is_explained = if before.phase() == :closed {
    before.newcomer.is_wish_explained
  } else {
    after.phase() == :closed
      and before.newcomer.wish is not none
      and (before.register.housed.is_empty() or has_passenger(before))
  }

  tips_if_granted and is_registered and lasts and after.newcomer.is_wish_explained == is_explained
}

// The room is by the one that the rule sends the newcomer's friend to.
spec fn is_by_friend(round: Round, room: Room) -> Bool {
  round.newcomer.wish is some(wish) and is_by(room, after_rule(round.rule(), wish.friend.from))
}

// No wish is hopeless. A dash from a waiting place, a door by the friend will take the newcomer.
pub proof fn wish_can_be_granted(round: Round) {
  require round.newcomer.wish is not none
  claim any room: Room {
    is_by_friend(round, room)
      and round.stretch().has(room)
      and nobody_comes_to(round.rule(), room)
      and not has_answered(round, room)
      and round.waiting_places.any(place => is_dash_away(place, room))
  }
}

spec fn keeps_insisting_rules(before: Round, after: Round, time: Int, events: [Event]) -> Bool {
  // One who insists is housed only by their friend, and declines any other vacant room.
  is_housed_by_friend = every room: Room {
    if before.is_insisting() and events.has(:housed(room)) { events.has(:tipped(room)) }
  }

  declines_others = every room: Room {
    events.has(:declined(room))
      == (is_offered(before, after, time, room) and would_decline(before, room))
  }

  // They remember the rooms that they've declined, and the next newcomer has declined none.
  remembers = every room: Room {
    after.newcomer.declined.has(room)
      == (not has_housing(events)
        and (before.newcomer.declined.has(room) or events.has(:declined(room))))
  }

  is_housed_by_friend and declines_others and remembers
}

spec fn would_decline(round: Round, room: Room) -> Bool {
  round.announcement().mood == :insistent
    and round.newcomer.wish is not none
    and not is_by_friend(round, room)
}
