import codec
import sha256
import ./arc { Arc }
import ./key_porter { keys_toward, tap_time }
import ./lanes { is_dash_away, longest_dash, waiting_places_of }
import ./patient_porter { Plan }
import ./porter { reaction_time }
import ./round { Event, Round }
import ./vector { Vector }
import ./wording
import ./yard

test "every set piece leaves a room to find and a place to wait" {
  piece = Program.night(0).announcement(each(1..=12))
  expect not piece.stretch.vacancies(piece.rule).is_empty()
  expect waiting_places_of(piece).size >= 10
}

test "improvised announcements combine rules, and are fair" {
  (number, seed) = (each(13, 16, 17, 40, 5000), each(0..6))
  made_up = Program.night(seed).announcement(number)
  expect made_up.rule.steps.size == if number > 16 { 3 } else { 2 }
  expect is_fair(made_up)
}

test "a rule isn't fair if every waiting place is far from the vacancies" {
  far = Piece { steps: [:triple, :reverse_blocks(3), :make_way(19, 7)], first_column: 5 }.scheduled(
    40
  )
  expect waiting_places_of(far).size >= 10 and not is_fair(far)
}

test "the manager's last resort is fair" { expect is_fair(last_resort.scheduled(40)) }

// What the porter does and suffers from here to the end of the round, apart from picking anyone up.
fn follow(edit round: Round, plan: Plan) -> List<Event> {
  var events = List<Event>()
  while not round.is_over() {
    steering = plan.steer(round)
    for _ in 0..reaction_time / 10 { events.append(round.advance(10, steering)) }
  }

  events.filter(event => event is not :began(_) | :boarded)
}

// The guests get no faster after the 31st announcement.
type Ordinal = Int where 1 <= it <= 40

test "any announcement of any night can be won, from a corner of any stretch" (
  seed: u32,
  from_last: Ordinal,
  previous: Stretch,
  is_left: Bool,
  is_top: Bool,
) {
  // Generated numbers tend to be small, and it's the late announcements that are hard.
  made = Program.night(seed).announcement(41 - from_last)
  corner = Vector { x: if is_left { -1.0 } else { 1.0 }, y: if is_top { -1.0 } else { 1.0 } }
  var before = Round.first(schedule(Rule { steps: [:add(1)] }, previous, 1))
  for _ in 0..500 { _ = before.advance(10, :push(corner)) }

  var round = before.next(made)
  plan = Plan(made)
  tips: List<Event> = if round.newcomer.wish is none { [] } else { [:tipped(plan.room)] }
  expect follow(edit round, plan) == [Event.housed(plan.room)] + tips
}

test "every dash that counts as fair is made in time, at the fastest pace" {
  // Room 29 is vacant, and nobody crosses the ground before it.
  quiet = schedule(Rule { steps: [:make_way(29, 1)] }, Stretch {}, 40)
  waiting_places = waiting_places_of(quiet).filter(place => is_dash_away(place, 29))
  expect waiting_places.any(place => place.distance_to(yard.mat_middle(29)) > longest_dash - 10.0)
  for waiting_place in waiting_places {
    var round = Round.first(quiet)
    expect follow(edit round, Plan { waiting_place, room: 29 }) == [:housed(29)]
  }
}

// These count announcements. `wished` are those whose first newcomer had a wish.
data Record { housed: Int = 0, bumped: Int = 0, wished: Int = 0, tipped: Int = 0 }

// How the porter on the keys fares in the first 36 announcements of twelve nights. The nights go on
// even if the stars would have run out.
fn record_on_keys(may_creep: Bool, announce: fn(Int, Int) -> Announcement) -> Record {
  var record = Record {}
  for seed in 1..=12 {
    var round = Round.first(announce(1, seed))
    for number in 1..=36 {
      plan = Plan(round.announcement())
      if round.newcomer.wish is not none { record.wished += 1 }
      var events = List<Event>()
      while not round.is_over() {
        keys = keys_toward(plan.goal(round), round.cart, may_creep)
        for _ in 0..tap_time / 10 { events.append(round.advance(10, keys)) }
      }

      if events.has(:housed(plan.room)) { record.housed += 1 }
      if events.has(:tipped(plan.room)) { record.tipped += 1 }
      if events.any(event => event is :bumped(_)) { record.bumped += 1 }
      round = round.next(announce(number + 1, seed))
    }
  }

  record
}

fn with_wishes(number: Int, seed: Int) -> Announcement { Program.night(seed).announcement(number) }

fn without_wishes(number: Int, seed: Int) -> Announcement {
  Announcement { ..with_wishes(number, seed), mood: :easygoing }
}

test "a porter on the keys who creeps wins 432 announcements untouched" {
  set_time_limit(2m)
  expect record_on_keys(true, without_wishes) == Record { housed: 432, bumped: 0 }
}

test "the same porter without Shift is bumped at 231 of them" {
  set_time_limit(2m)
  expect record_on_keys(false, without_wishes) == Record { housed: 432, bumped: 231 }
}

test "heeding wishes, the porter who creeps grants every one untouched" {
  set_time_limit(2m)
  expect record_on_keys(true, with_wishes)
    == Record { housed: 432, bumped: 0, wished: 394, tipped: 394 }
}

test "heeding wishes without Shift, the porter grants them all but is bumped at 173" {
  set_time_limit(2m)
  expect record_on_keys(false, with_wishes)
    == Record { housed: 432, bumped: 173, wished: 394, tipped: 394 }
}

test "each night improvises differently" {
  expect Program.night(1).announcement(13) == Program.night(1).announcement(13)
  expect Set.of(List.filled_by(10, seed => Program.night(seed).announcement(13).rule)).size >= 8
}

// A digest of a night's first 40 announcements: their words, rooms, times, paths and vacancies.
fn fingerprint(seed: Int) -> Text {
  var digest = sha256.Sha256()
  for number in 1..=40 {
    Announcement { rule, stretch, timetable, .. } = Program.night(seed).announcement(number)
    digest.add("{wording.summary(rule)} from {stretch.first_room()} until {timetable.end()}")
    digest.add(wording.room_list(stretch.vacancies(rule)))
    for journey in stretch.journeys(rule) {
      for point in Arc(journey).outline() { digest.add(" {point.x.round()} {point.y.round()}") }
    }
  }

  codec.hex(digest.digest()[..6])
}

// These change only if the manager's rules do, as they would if a waiting place had to be roomier.
test fingerprint {
  1           => "586e3efd6efd"
  2           => "448b5466e799"
  999_999_999 => "9ab97c4ebc0b"
}

// A digest of 20 rounds: their waiting places, where the first newcomer is, and what they wish for.
fn newcomers_fingerprint(chosen: Program) -> Text {
  var digest = sha256.Sha256()
  for number in 1..=20 {
    round = Round.first(chosen.announcement(number))
    var places = Lanes(round.traffic.journeys).waiting_places(round.stretch())
    if round.newcomer.whereabouts is :waiting(place) { places.push(place) }
    for place in places { digest.add(" {place.x} {place.y}") }
    if round.newcomer.wish is some(wish) {
      digest.add(" {wish.friend.from} {wording.room_list(wish.rooms)}")
    }
  }

  codec.hex(digest.digest()[..6])
}

test "newcomers wait in the same places and make the same wishes as ever" {
  last = Stretch { first_column: 15 }
  programs: List<Program> = [
    :night(1),
    :night(2),
    :rehearsal(Rule { steps: [:reverse_blocks(7), :double] }, Stretch {}, :on(1)),
    :rehearsal(Rule { steps: [:double, :double] }, last, :on(1)),
    :rehearsal(Rule { steps: [:add(3), :double] }, last, :on(1)),
    :rehearsal(Rule { steps: [:add(3), :double], sign: 25 }, last, :on(1)),
  ]
  expect programs.map(newcomers_fingerprint) == [
    "aa0a2c0a12b7", "31b00df3a48a", "33dd70975c76", "e3b0c44298fc", "f586d505748d", "832687a5d22f",
  ]
}

expect Program.night(0).announcement(1).timetable
  == Timetable { preview: 7000, flight: 8080, bags: 3 }

expect Program.night(0).announcement(40).timetable
  == Timetable { preview: 8500, flight: 4500, bags: 7 }
