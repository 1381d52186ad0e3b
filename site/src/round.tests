import ./helpers/seed { page_seed }
import ./key_porter { keys_toward, tap_time }
import ./program { Program }
import ./rule { Rule }
import ./step { Step }
import ./timetable { Timetable }

// The doors open at 5 seconds and close at 12.7.
fn announce(step: Step, first_column: Int = 0) -> Announcement {
  Announcement {
    rule: Rule { steps: [step] },
    stretch: Stretch { first_column },
    timetable: Timetable { preview: 4000, flight: 7000, bags: 1 },
  }
}

fn play(edit round: Round, time: Int, steering: Steering = :coast) -> List<Event> {
  var events = List<Event>()
  for _ in 0..time / 10 { events.append(round.advance(10, steering)) }
  events
}

// A round in which the porter has a newcomer, and has just stopped on a room's mat.
fn at_door(step: Step, room: Room, clock: Int) -> Round {
  var round = Round.first(announce(step))
  round.cart = Cart { position: yard.out_from(room, 20.0) }
  round.newcomer.whereabouts = :aboard
  round.is_held = false
  round.clock = clock
  round
}

test "the first announcement waits until the newcomer is aboard" {
  var round = Round.first(announce(:double))
  expect play(edit round, 9000) == [] and round.clock == 0

  :waiting(place) = round.newcomer.whereabouts else panic("nobody is waiting")
  expect play(edit round, 2000, steering: :toward(place)) == [:boarded]
  expect round.clock > 0
}

test "stopping at a vacant room houses the newcomer, and another turns up at a waiting place" {
  var round = at_door(:double, 7, 6500)
  expect play(edit round, 340) == []
  expect play(edit round, 2000) == [:housed(7)]
  expect round.register.housed == [7]

  :waiting(place) = round.newcomer.whereabouts else panic("nobody is waiting")
  expect round.lanes.is_clear(place) and place.distance_to(round.cart.position) > 300.0
}

test "once the last vacancy is filled, nobody turns up until the next announcement" {
  var round = at_door(:add(1), 1, 6500)
  expect play(edit round, 500) == [:housed(1)] and round.newcomer.whereabouts == :absent
  expect round.next(announce(:double)).newcomer.whereabouts is :waiting(_)
}

test "a room that a guest is coming to refuses, but only once" {
  var round = at_door(:double, 12, 6500)
  expect play(edit round, 2000) == [:refused(12, 6)]
  expect round.newcomer.whereabouts == :aboard and round.register.housed == []
}

test "a room whose guest stays put isn't vacant" {
  var round = at_door(:double_evens, 5, 6500)
  expect play(edit round, 500) == [:refused(5, 5)]
}

test "no door answers during the preview, or after the coach party has come" {
  var round = at_door(:double, 7, each(0, 12_700))
  expect play(edit round, 2000) == []
}

test "nothing happens at a door without a newcomer" {
  var round = at_door(:double, each(7, 12), 6500)
  round.newcomer.whereabouts = :waiting(Vector { x: 1000.0, y: 200.0 })
  expect play(edit round, 1000) == []
}

test "racing along the wall knocks on no doors" {
  var round = at_door(:double, 7, 7500)
  expect play(edit round, 1500, steering: :push(Vector { x: 1.0 })) == []
}

test "a knock that's broken off starts again" {
  var round = at_door(:double, 7, 6500)
  _ = play(edit round, 300)
  round.cart.position = yard.out_from(9, 20.0)
  expect play(edit round, 300) == []
}

test "a guest and the bag behind them bump a cart in their doorway just once" {
  var round = at_door(:double, 7, 3000)
  round.newcomer.whereabouts = :waiting(Vector { x: 1000.0, y: 200.0 })
  bumps = play(edit round, 3000, steering: :toward(yard.out_from(7, 20.0)))
    .filter(event => event is :bumped(_))
  expect bumps == [:bumped(Journey { from: 7, to: 14 })]
}

test "a creeping cart boards, knocks and is bumped like any other" {
  creep = Steering.creep(Vector { x: 1.0 })
  var fetching = at_door(:double, 7, 0)
  fetching.newcomer.whereabouts = :waiting(fetching.cart.position + Vector { x: 50.0 })
  expect play(edit fetching, 1000, steering: creep) == [:boarded]

  var knocking = at_door(:double, 7, 6500)
  expect play(edit knocking, 350, steering: creep) == [:housed(7)]

  var in_the_way = at_door(:double, 7, 4000)
  while not play(edit in_the_way, 10, steering: creep).has(:bumped(Journey { from: 7, to: 14 })) {
    expect in_the_way.clock < 4500
  }

  expect in_the_way.cart.velocity.length().is_near(260.0, 0.001)
}

test "a bump dazes the cart for two seconds" {
  var round = at_door(:double, 7, 4000)
  while play(edit round, 10).all(event => event is not :bumped(_)) { expect round.clock < 5000 }
  _ = play(edit round, 1990)
  expect round.is_dazed()
  _ = play(edit round, 10)
  expect not round.is_dazed()
}

test "the view takes the cart and its passenger along to the next stretch" {
  var round = at_door(:double, 1, 14_000).next(announce(:double, first_column: 5))
  expect round.left_edge() == 0.0
  _ = play(edit round, 1500)
  expect round.left_edge() == 400.0 and round.cart.position.x > 400.0
  expect round.newcomer.whereabouts == :aboard
}

// The guests sweep every place where a newcomer might wait.
fn stampede() -> Announcement {
  rule = Rule { steps: [:double_less_one, :add(6), :double_evens] }
  Announcement { ..announce(:double, first_column: 10), rule }
}

test "with no waiting place, each newcomer climbs straight aboard, and the clock doesn't wait" {
  var round = Round.first(stampede())
  expect not round.has_waiting_place() and round.newcomer.whereabouts == :aboard
  expect play(edit round, 100) == [] and round.clock == 100

  round.cart = Cart { position: yard.out_from(22, 20.0) }
  round.clock = 11_600
  expect play(edit round, 1000) == [:housed(22)] and round.newcomer.whereabouts == :aboard
}

test "nobody crosses a waiting newcomer, whatever is rehearsed" (
  a: Step,
  b: Step,
  c: Step,
  stretch: Stretch,
) {
  round = Round.first(Announcement { ..announce(a), rule: Rule { steps: [a, b, c] }, stretch })
  :waiting(place) = round.newcomer.whereabouts else {
    expect round.newcomer.whereabouts == :aboard and not round.is_held
    return
  }

  for clock in 4000..11_000 by 20 {
    expect round.traffic.touching(place, cart.radius, clock) is none
  }
}

// The porter taps the keys to one waiting place after another, and has six seconds to stop at each.
fn expect_parking(steps: List<Step>, stretch: Stretch, picks: [u16]) {
  round = Round.first(Announcement { ..announce(:double), rule: Rule { steps }, stretch })
  if not round.has_waiting_place() { return }
  var trolley = copy round.cart
  for pick in picks {
    place = round.waiting_places[Int(pick) * 97 % round.waiting_places.size]
    for _ in 0..6000 / tap_time {
      keys = keys_toward(place, trolley, true)
      for _ in 0..tap_time / 10 { trolley.roll(keys, 0.01, round.left_edge()) }
    }

    expect trolley.velocity.length() < 0.1 and trolley.position.distance_to(place) < 3.0
    expect round.lanes.is_clear(trolley.position)
  }
}

test "the keys park the cart, with its ring green, at any waiting place of any rule" (
  a: Step,
  b: Step,
  c: Step,
  stretch: Stretch,
  picks: [u16; 3],
) {
  expect_parking([a, b, c], stretch, picks)
}

test "the keys park the cart at a waiting place that's halfway between two taps" {
  expect_parking([:double_less_one, :double, :double_evens], Stretch { first_column: 2 }, [
    10, 30, 13,
  ])
}

test "a glide in either direction is over, with the cart in sight, early in the preview" {
  (from, to) = (each(0, 5, 10, 15), each(0, 5, 10, 15))
  var round =
    Round.first(announce(:double, first_column: from)).next(announce(:double, first_column: to))
  _ = play(edit round, 1200)
  expect round.left_edge() == F64(to * 80)
  expect 13.0 <= round.cart.position.x - round.left_edge() <= 1187.0
}

// One of a night's announcements, with its first newcomer naming this friend.
fn round_naming(friend: Room, number: Int, seed: Int = 0) -> Round {
  with_friend(friend, Program.night(seed).announcement(number))
}

pub fn with_friend(friend: Room, announcement: Announcement) -> Round {
  for wish_seed in 0..200 {
    round = Round.first(Announcement { ..announcement, wish_seed: u64(wish_seed) })
    if friend_of(round) == friend { return round }
  }

  panic("nobody names the friend from room {friend}")
}

fn friend_of(round: Round) -> Room? { round.newcomer.wish.map(wish => wish.friend.from) }

// Waits on a mat for a second, with the newcomer aboard, once everyone is in.
pub fn knock_on(edit round: Round, room: Room) -> List<Event> {
  stop_at(edit round, room)
  play(edit round, 1000)
}

pub fn stop_at(edit round: Round, room: Room) {
  round.is_held = false
  round.newcomer.whereabouts = :aboard
  round.cart = Cart { position: yard.mat_middle(room) }
  round.clock = round.timetable().closing() - 1100
}

pub fn close_doors(edit round: Round) {
  round.is_held = false
  round.clock = round.timetable().closing() - 10
  _ = play(edit round, 10)
}

test "nobody has a wish at a night's first three announcements" (seed: u32) {
  for number in 1..=3 {
    expect Round.first(Program.night(seed).announcement(number)).newcomer.wish is none
  }
}

test "the first friend of the fourth announcement varies evenly from night to night" {
  named = List.filled_by(300, seed => friend_of(Round.first(Program.night(seed).announcement(4))))
  counts = List.filled_by(10, i => named.count(friend => friend == i + 1))
  expect counts.sum() == 300 and counts.all(count => 15 <= count <= 45)
}

test "a room by the friend earns a tip" {
  var round = round_naming(7, 4)
  room: Room = each(19, 22, 23)
  expect knock_on(edit round, room) == [:housed(room), :tipped(room)]
  expect round.register.housed == [room] and round.register.tipped == [room]
}

test "another vacancy takes the newcomer without a tip, even one that's diagonally across" {
  var round = round_naming(7, 4)
  room: Room = each(20, 17, 1)
  wish = Wish { friend: Journey { from: 7, to: 21 }, rooms: [19, 22, 23] }
  expect knock_on(edit round, room) == [:housed(room), :missed(wish)]
  expect round.register.housed == [room] and round.register.tipped == []
}

test "each newcomer names a friend who still qualifies, until nobody does" {
  var round = round_naming(9, 7)
  expect knock_on(edit round, 4) == [:housed(4), :tipped(4)] and friend_of(round) == 10
  expect knock_on(edit round, 3) == [:housed(3), :tipped(3)] and round.newcomer.wish is none
  expect knock_on(edit round, 1) == [:housed(1)] and round.register.tipped == [4, 3]
}

test "a wish outlasts a wrong door, and is made afresh at the next announcement" {
  var round = round_naming(52, 8)
  expect knock_on(edit round, 26) == [:refused(26, 52)] and friend_of(round) == 52

  following = round.next(Program.night(0).announcement(7))
  expect following.newcomer.whereabouts == :aboard and friend_of(following) is some(9 | 10)
}

test "newcomers insist from a night's thirteenth announcement on" {
  rounds = List.filled_by(14, i => Round.first(Program.night(page_seed).announcement(i + 1)))
  expect rounds.map(round => round.is_insisting()) == List.filled_by(14, i => i >= 12)
}

test "one who insists accepts any room by the friend, and no other" {
  for room in 1..=30 {
    var round = round_naming(10, 13, seed: page_seed)
    expected: List<Event> = match room {
      24 | 25 => [:housed(room), :tipped(room)]
      26 | 28 | 30 => [:refused(room, room / 2 - 3)]
      _ if room <= 18 and room % 2 == 0 => [:refused(room, room / 2)]
      else => [:declined(room)]
    }

    expect knock_on(edit round, room) == expected
  }
}

test "a newcomer with no wish takes any vacancy, however late in the night" {
  var round = Round.first(Program.night(2).announcement(13))
  expect round.newcomer.wish is none and knock_on(edit round, 1) == [:housed(1)]
}

fn insisting_on(steps: List<Step>, first_column: Int = 0) -> Program {
  :rehearsal(Rule { steps }, Stretch { first_column }, :on(0))
}

test "a room is declined once by each newcomer, and stays free for the next" {
  var round = with_friend(13, insisting_on([:make_way(13, 4)]).announcement(1))
  expect knock_on(edit round, 16) == [:declined(16)] and round.newcomer.whereabouts == :aboard
  expect knock_on(edit round, 14) == [:declined(14)] and knock_on(edit round, 16) == []
  expect knock_on(edit round, 15) == [:housed(15), :tipped(15)] and friend_of(round) == 14
  expect knock_on(edit round, 14) == [:declined(14)]
  expect knock_on(edit round, 16) == [:housed(16), :tipped(16)] and round.newcomer.wish is none
  expect knock_on(edit round, 14) == [:housed(14)]
}

test "a newcomer who's still aboard declines afresh at the next announcement" {
  rehearsal = insisting_on([:make_way(13, 4)])
  var round = Round.first(rehearsal.announcement(1))
  expect knock_on(edit round, 14) == [:declined(14)]
  round = round.next(rehearsal.announcement(2))
  expect friend_of(round) is some(13 | 14) and knock_on(edit round, 14) == [:declined(14)]
}

test "after a housing, a wish is explained only if its newcomer is aboard as the doors close" {
  // The knock leaves a tenth of a second until they do.
  var round = with_friend(13, insisting_on([:make_way(13, 4)]).announcement(1))
  expect knock_on(edit round, 15) == [:housed(15), :tipped(15)]
  :waiting(place) = round.newcomer.whereabouts else panic("nobody is waiting")

  (delay, is_explained) = each((0, true), (80, true), (90, false), (1000, false))
  _ = play(edit round, delay)
  expect not round.newcomer.is_wish_explained
  round.cart = Cart { position: place }
  expect play(edit round, 200).has(:boarded) and round.phase() == :closed
  expect round.newcomer.is_wish_explained == is_explained
}

test "the sign's room is a wrong door, and the one that its guest would have had is free" {
  rehearsal = Program.rehearsal(Rule { steps: [:make_way(13, 4)], sign: 13 }, Stretch {}, :on(0))
  (friend, room) = each((14, 16), (14, 17), (15, 17))
  var round = with_friend(friend, rehearsal.announcement(each(1, 2, 40)))
  expect knock_on(edit round, 13) == [:refused(13, 13)]
  if friend == 15 { expect knock_on(edit round, 16) == [:declined(16)] }
  expect knock_on(edit round, room) == [:housed(room), :tipped(room)]
}

test "a rehearsal has no wishes unless they're asked for, or if no waiting place was found" {
  plain = Program.rehearsal(Rule { steps: [:triple] }, Stretch {}, :off)
  crowded = insisting_on([:double, :double], first_column: 15)
  number = each(1, 4, 13)
  expect Round.first(plain.announcement(number)).newcomer.wish is none
  expect Round.first(crowded.announcement(number)).newcomer.wish is none
  expect Round.first(insisting_on([:triple]).announcement(number)).is_insisting()
}
