// One announcement as it's played: the porter fetches newcomers, dodges guests and knocks on doors.
import ./announcement { Announcement }
import ./cart { Cart, Steering }
import ./glide
import ./knock { Knock, knock_by, knock_time, knocking_speed }
import ./lanes { Lanes, is_dash_away }
import ./newcomer { Newcomer, boarding_distance, send_for_newcomer }
import ./register { Register }
import ./rule { Rule, after_rule, nobody_comes_to }
import ./step { Room }
import ./stretch { Journey, Stretch }
import ./timetable { Phase, Timetable }
import ./traffic { Traffic }
import ./vector { Vector }
import ./wish { Wish, is_by, is_sound, is_worth_wishing }
import ./yard

// Times are in milliseconds.
const daze_time = 2000

// Time is played in pieces no longer than this, so a slow screen misses no more than a fast one.
pub const longest_moment = 10

const bump_speed = 260.0

pub type Event =
  | began(Phase)
  | boarded
  | housed(room: Room)
  | tipped(room: Room)    // This follows a housing that granted a wish.
  | missed(Wish)          // This follows one that didn't.
  | declined(room: Room)  // It's vacant, but the newcomer insists on another.
  | refused(room: Room, by_guest_from: Room)
  | bumped(Journey)

pub type Round {
  pub readonly traffic: Traffic,
  pub readonly register: Register,
  pub readonly cart: Cart,
  pub readonly newcomer: Newcomer,
  pub readonly clock: Int = 0,
  pub readonly is_held: Bool,  // The clock doesn't start until a newcomer is aboard.
  pub readonly knock: Knock? = none,
  pub readonly refused: List<Room> = [],
  dazed_until: Int = 0,
  previous_stretch: Stretch,
  lanes: Lanes,
  waiting_places: List<Vector>,
}
  // Newcomers are housed by the same rule that moves the guests.
  claim @register.rule == @traffic.announcement.rule
  // The green ring and the waiting places come from this round's paths.
  claim identical(@lanes, Lanes(@traffic.journeys))
  claim identical(@waiting_places, @lanes.waiting_places(@traffic.announcement.stretch))
  // A newcomer waits only at a waiting place, and the clock waits only for a newcomer.
  claim if @newcomer.whereabouts is :waiting(place) {
    any found in @waiting_places { identical(found, place) }
  }
  claim @clock >= 0 and if @is_held { @clock == 0 and @newcomer.whereabouts is :waiting(_) }
  claim if @knock is not none { @newcomer.whereabouts is :aboard }
  claim if @newcomer.is_wish_explained { @phase() == :closed and @newcomer.wish is not none }
  // A vacant room is never among those that have turned the porter away, and so won't answer.
  claim every room in @refused { not nobody_comes_to(@register.rule, room) }
  // Newcomers keep coming until there have been as many as the stretch has vacancies.
  claim if @newcomer.whereabouts is :absent {
    @register.housed.size == @traffic.announcement.stretch.vacancies(@register.rule).size
  }
  // There's a wish whenever it's time for one and a guest qualifies, and it names such a guest.
  claim (@newcomer.wish is not none)
    == is_worth_wishing(@traffic.announcement, @waiting_places, @register.housed)
  claim if @newcomer.wish is some(wish) {
    is_sound(wish, @traffic.announcement, @waiting_places, @register.housed)
  }
  // A room stays declined only for a newcomer who wouldn't take it anyway.
  claim every room in @newcomer.declined {
    @traffic.announcement.mood == :insistent
      and @newcomer.wish is some(wish)
      and not is_by(room, wish.friend.to)
  }

// No wish is hopeless. A dash from a waiting place, a door by the friend will take the newcomer.
pub proof fn wish_can_be_granted(round: Round) {
  require round.newcomer.wish is not none
  claim any room: Room {
    is_by_friend(round, room)
      and round.stretch().has(room)
      and nobody_comes_to(round.rule(), room)
      and not has_answered(round, room)
      and round.waiting_places.any(place => is_dash_away(place, room))
  }
}

pub fn Round.first(announcement: Announcement) -> Round {
  claim result.clock == 0 and result.register.housed.is_empty() and result.refused.is_empty()
  claim result.register.tipped.is_empty() and result.newcomer.declined.is_empty()
  claim result.announcement() == announcement

  start = Vector { x: yard.left_edge(announcement.stretch) + 400.0, y: yard.depth / 2.0 }
  var round = new_round(announcement, announcement.stretch, Cart { position: start })
  round.is_held = round.newcomer.whereabouts is :waiting(_)
  round
}

// The cart stays where it is, with any newcomer who's on it.
pub fn Round.next(self, announcement: Announcement) -> Round {
  claim result.clock == 0 and result.register.housed.is_empty() and result.refused.is_empty()
  claim result.register.tipped.is_empty() and result.newcomer.declined.is_empty()
  claim result.announcement() == announcement
  claim not result.is_held
    and if @newcomer.whereabouts is :aboard { result.newcomer.whereabouts is :aboard }

  var round = new_round(announcement, @stretch(), @cart)
  if @newcomer.is_aboard() { round.newcomer.whereabouts = :aboard }
  round
}

fn new_round(announcement: Announcement, previous_stretch: Stretch, cart: Cart) -> Round {
  traffic = Traffic(announcement)
  lanes = Lanes(traffic.journeys)
  waiting_places = lanes.waiting_places(announcement.stretch)
  Round {
    traffic,
    register: Register(announcement.rule),
    cart,
    newcomer: send_for_newcomer(announcement, waiting_places, [], cart.position),
    is_held: false,
    previous_stretch,
    lanes,
    waiting_places,
  }
}

pub fn Round.announcement(self) -> read Announcement { @traffic.announcement }
pub fn Round.rule(self) -> read Rule { @traffic.announcement.rule }
pub fn Round.stretch(self) -> Stretch { @traffic.announcement.stretch }
pub fn Round.timetable(self) -> Timetable { @traffic.announcement.timetable }

pub fn Round.phase(self) -> Phase { @timetable().phase(@clock) }
pub fn Round.is_over(self) -> Bool { @clock >= @timetable().end() }
pub fn Round.is_dazed(self) -> Bool { @clock < @dazed_until }
pub fn Round.is_cart_clear(self) -> Bool { @lanes.is_clear(@cart.position) }
pub fn Round.has_waiting_place(self) -> Bool { not @waiting_places.is_empty() }

pub fn Round.is_insisting(self) -> Bool {
  @newcomer.wish is not none and @announcement().mood == :insistent
}

pub fn Round.left_edge(self) -> F64 { glide.left_edge(@previous_stretch, @stretch(), @clock) }

// The room is by the one that the rule sends the newcomer's friend to.
spec fn is_by_friend(round: Round, room: Room) -> Bool {
  round.newcomer.wish is some(wish) and is_by(room, after_rule(round.rule(), wish.friend.from))
}

spec fn would_decline(round: Round, room: Room) -> Bool {
  round.announcement().mood == :insistent
    and round.newcomer.wish is not none
    and not is_by_friend(round, room)
}

spec fn has_answered(round: Round, room: Room) -> Bool {
  round.refused.has(room) or round.newcomer.declined.has(room) or round.register.housed.has(room)
}

// These compare the round before a moment with the round after it.
spec fn is_boarding(before: Round, after: Round) -> Bool {
  before.newcomer.whereabouts is :waiting(place)
    and not (place.distance_to(after.cart.position) > boarding_distance)
}

spec fn is_knocking(before: Round, after: Round, room: Room) -> Bool {
  (before.newcomer.whereabouts is :aboard or is_boarding(before, after))
    and after.phase() == :open
    and yard.mat_at(after.cart.position) == room
    and not (after.cart.velocity.length() > knocking_speed)
    and not has_answered(before, room)
}

spec fn is_answered(before: Round, after: Round, time: Int, room: Room) -> Bool {
  is_knocking(before, after, room) and time_knocked(before, room) + time >= knock_time
}

spec fn time_knocked(round: Round, room: Room) -> Int {
  if round.knock is some(knock) and knock.room == room { knock.time } else { 0 }
}

// Plays a moment of the round, which has to be too short for a guest to pass through the cart.
pub fn Round.advance(edit self, time: Int, steering: Steering) -> List<Event> {
  proved require 1 <= time <= longest_moment

  // What was previewed is what's played, and no part of the preview is skipped.
  claim identical(@traffic, old @traffic)
  claim @clock == old @clock + if old @is_held { 0 } else { time }
  claim @is_held == (old @is_held and not result.has(:boarded))

  // Nobody is housed or turned away from an empty cart, at a shut door, or at another room's mat.
  claim every event in result {
    if event is :housed(room) | :declined(room) | :refused(room, _) {
      old @newcomer.whereabouts is :aboard
        and @phase() == :open
        and yard.mat_at(@cart.position) == room
    }
  }

  // A knock adds up while the porter stays, and starts again if they leave.
  claim every room: Room {
    waited = time_knocked(old self, room) + time
    goes_on = is_knocking(old self, self, room) and waited < knock_time
    time_knocked(self, room) == if goes_on { waited } else { 0 }
  }

  // A door that answers takes the newcomer if its room is vacant, unless they insist on another. If
  // it isn't vacant, it says who's coming.
  claim every room: Room {
    is_vacant = nobody_comes_to(@rule(), room)
    result.has(:housed(room))
      == (is_answered(old self, self, time, room)
        and is_vacant
        and not would_decline(old self, room))
  }

  claim every room: Room {
    is_vacant = nobody_comes_to(@rule(), room)
    result.has(:declined(room))
      == (is_answered(old self, self, time, room) and is_vacant and would_decline(old self, room))
  }

  claim every room: Room {
    every from: Room {
      is_coming = after_rule(@rule(), from) == room
      result.has(:refused(room, from)) == (is_answered(old self, self, time, room) and is_coming)
    }
  }

  // A tip comes exactly with a housing by the friend, and one who insists is housed nowhere else.
  claim every room: Room {
    result.has(:tipped(room)) == (result.has(:housed(room)) and is_by_friend(old self, room))
  }

  claim every room: Room {
    if old @is_insisting() and result.has(:housed(room)) { result.has(:tipped(room)) }
  }

  claim every room: Room {
    if result.has(:tipped(room)) { @register.tipped == old @register.tipped + [room] }
  }

  claim @register.tipped.size == old @register.tipped.size + result.count(it => it is :tipped(_))

  // A wish lasts until its newcomer is housed, and so does their memory of the rooms they declined.
  claim result.any(it => it is :housed(_)) or identical(@newcomer.wish, old @newcomer.wish)
  claim every room: Room {
    @newcomer.declined.has(room)
      == (not result.any(it => it is :housed(_))
        and (old @newcomer.declined.has(room) or result.has(:declined(room))))
  }

  // Whether a wish is explained is settled as the doors close, and stays so for the time to read.
  claim @newcomer.is_wish_explained
    == if old @phase() == :closed {
      old @newcomer.is_wish_explained
    } else {
      @phase() == :closed
        and old @newcomer.wish is not none
        and (old @register.housed.is_empty() or old @newcomer.whereabouts is :aboard)
    }

  // A door counts as having turned the porter away only once it has.
  claim every room in @refused {
    old @refused.has(room) or is_answered(old self, self, time, room)
  }

  // The register gains just the room that's reported, and the newcomer leaves the cart only for it.
  claim every room: Room {
    if result.has(:housed(room)) { @register.housed == old @register.housed + [room] }
  }

  claim if result.any(it => it is :housed(_)) {
    @newcomer.whereabouts is not :aboard or not @has_waiting_place()
  } else {
    @register.housed == old @register.housed
      and (@newcomer.whereabouts is :aboard)
        == (old @newcomer.whereabouts is :aboard or result.has(:boarded))
  }

  claim @register.housed.size == old @register.housed.size + result.count(it => it is :housed(_))

  // A newcomer who's waiting boards once the cart comes near.
  claim result.has(:boarded) == is_boarding(old self, self)

  // Anyone who touches the cart bumps it, unless it's still dazed.
  claim result.any(it => it is :bumped(_))
    == (@clock >= old @dazed_until
      and @traffic.touching(@cart.position, cart.radius, @clock) is not none)

  // That's only ever after the preview, and by someone whose path it showed.
  claim every event in result {
    if event is :bumped(journey) { @traffic.journeys.has(journey) and @phase() != :preview }
  }

  var events = List<Event>()
  if @tick(time) is some(event) { events.push(event) }
  @cart.roll(steering, F64(time) / 1000.0, @left_edge())
  if @collide() is some(event) { events.push(event) }
  if @pick_up() is some(event) { events.push(event) }
  if @wait_at_door(time) is some(room) { events.append(@deliver(room)) }
  events
}

fn Round.tick(edit self, time: Int) -> Event? {
  proved require time >= 0

  before = @phase()
  if not @is_held { @clock += time }
  if @phase() == before { return none }
  if @phase() == :closed { @newcomer.see_doors_close(not @register.housed.is_empty()) }
  :began(@phase())
}

fn Round.collide(edit self) -> Event? {
  if @is_dazed() { return none }
  traveler = try @traffic.touching(@cart.position, cart.radius, @clock)
  @cart.knock_away(traveler.position(), bump_speed)
  @dazed_until = @clock + daze_time
  :bumped(traveler.journey)
}

fn Round.pick_up(edit self) -> Event? {
  if not @newcomer.can_board(@cart.position) { return none }
  @newcomer.whereabouts = :aboard
  @is_held = false
  :boarded
}

// Gives the room whose door answers, once the knock has gone on for long enough.
fn Round.wait_at_door(edit self, time: Int) -> Room? {
  earlier = @knock.take()
  if not @newcomer.is_aboard() or @phase() != :open { return none }
  knock = try knock_by(@cart, earlier, time)
  if @has_tried(knock.room) { return none }
  if knock.time >= knock_time { return knock.room }
  @knock = knock
  none
}

// A door that has already answered isn't tried again, so one mistake only counts once.
fn Round.has_tried(self, room: Room) -> Bool {
  @refused.has(room) or @newcomer.declined.has(room) or @register.housed.has(room)
}

// What comes of a door's answering.
fn Round.deliver(edit self, room: Room) -> List<Event> {
  proved require @newcomer.is_aboard(), @knock is none, @phase() == :open

  if @is_declined(room) {
    @newcomer.declined.push(room)
    return [:declined(room)]
  }

  match @register.check_in(room, has_tip: @newcomer.would_tip_for(room)) {
    :welcome => {
      next =
        send_for_newcomer(@traffic.announcement, @waiting_places, @register.housed, @cart.position)
      housing_events(replace(edit @newcomer, next), room)
    }
    :taken(origin) => {
      @refused.push(room)
      [:refused(room, origin)]
    }
    :has_newcomer => []
  }
}

fn Round.is_declined(self, room: Room) -> Bool {
  @is_insisting() and not @newcomer.would_tip_for(room) and @rule().leaves_vacant(room)
}

fn housing_events(housed: Newcomer, room: Room) -> List<Event> {
  wish = housed.wish else return [:housed(room)]
  [:housed(room), if housed.would_tip_for(room) { :tipped(room) } else { :missed(wish) }]
}
