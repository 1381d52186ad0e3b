// One announcement as it's played: the porter fetches newcomers, dodges guests and knocks on doors.
import ./announcement { Announcement }
import ./cart { Cart, Steering }
import ./glide
import ./knock { Knock, knock_by, knock_time, knocking_speed }
import ./lanes { Lanes, is_dash_away }
import ./newcomer { Newcomer, boarding_distance, send_for_newcomer }
import ./register { Register }
import ./rule { Rule, after_rule, nobody_comes_to }
import ./step { Room }
import ./stretch { Journey, Stretch }
import ./timetable { Phase, Timetable }
import ./traffic { Traffic }
import ./vector { Vector }
import ./wish { Wish, is_by, is_sound, is_worth_wishing }
import ./yard

part round_rules

// Times are in milliseconds. They're played in pieces no longer than this, so a slow screen misses
// no more than a fast one.
pub const longest_moment = 10

// A bump sends the cart off at this speed, and spares it another for this long.
const bump_speed = 260.0
const daze_time = 2000

pub type Event =
  | began(Phase)
  | boarded
  | housed(room: Room)
  | tipped(room: Room)    // This follows a housing that granted a wish.
  | missed(Wish)          // This follows one that didn't.
  | declined(room: Room)  // It's vacant, but the newcomer insists on another.
  | refused(room: Room, by_guest_from: Room)
  | bumped(Journey)

pub type Round {
  pub readonly traffic: Traffic,
  pub readonly register: Register,
  pub readonly cart: Cart,
  pub readonly newcomer: Newcomer,
  pub readonly clock: Int = 0,
  pub readonly is_held: Bool,  // The clock doesn't start until a newcomer is aboard.
  pub readonly knock: Knock? = none,
  pub readonly refused: List<Room> = [],
  dazed_until: Int = 0,
  previous_stretch: Stretch,
  lanes: Lanes,
  waiting_places: List<Vector>,
}
  // Newcomers are housed by the same rule that moves the guests.
  claim @register.rule == @traffic.announcement.rule
  // The green ring and the waiting places come from this round's paths.
  claim identical(@lanes, Lanes(@traffic.journeys))
  claim identical(@waiting_places, @lanes.waiting_places(@traffic.announcement.stretch))
  // A newcomer waits only at a waiting place, and the clock waits only for a newcomer.
  claim if @newcomer.whereabouts is :waiting(place) {
    any found in @waiting_places { identical(found, place) }
  }
  claim @clock >= 0 and if @is_held { @clock == 0 and @newcomer.whereabouts is :waiting(_) }
  claim if @knock is not none { @newcomer.whereabouts is :aboard }
  claim if @newcomer.is_wish_explained { @phase() == :closed and @newcomer.wish is not none }
  // A vacant room is never among those that have turned the porter away, and so won't answer.
  claim every room in @refused { not nobody_comes_to(@register.rule, room) }
  // Newcomers keep coming until there have been as many as the stretch has vacancies.
  claim if @newcomer.whereabouts is :absent {
    @register.housed.size == @traffic.announcement.stretch.vacancies(@register.rule).size
  }
  // There's a wish whenever it's time for one and a guest qualifies, and it names such a guest.
  claim (@newcomer.wish is not none)
    == is_worth_wishing(@traffic.announcement, @waiting_places, @register.housed)
  claim if @newcomer.wish is some(wish) {
    is_sound(wish, @traffic.announcement, @waiting_places, @register.housed)
  }
  // A room stays declined only for a newcomer who wouldn't take it anyway.
  claim every room in @newcomer.declined {
    @traffic.announcement.mood == :insistent
      and @newcomer.wish is some(wish)
      and not is_by(room, wish.friend.to)
  }

pub fn Round.first(announcement: Announcement) -> Round {
  claim result.clock == 0 and result.register.housed.is_empty() and result.refused.is_empty()
  claim result.register.tipped.is_empty() and result.newcomer.declined.is_empty()
  claim result.announcement() == announcement

  start = Vector { x: yard.left_edge(announcement.stretch) + 400.0, y: yard.depth / 2.0 }
  var round = new_round(announcement, announcement.stretch, Cart { position: start })
  round.is_held = round.newcomer.whereabouts is :waiting(_)
  round
}

// The cart stays where it is, with any newcomer who's on it.
pub fn Round.next(self, announcement: Announcement) -> Round {
  claim result.clock == 0 and result.register.housed.is_empty() and result.refused.is_empty()
  claim result.register.tipped.is_empty() and result.newcomer.declined.is_empty()
  claim result.announcement() == announcement
  claim not result.is_held
    and if @newcomer.whereabouts is :aboard { result.newcomer.whereabouts is :aboard }

  var round = new_round(announcement, @stretch(), @cart)
  if @newcomer.is_aboard() { round.newcomer.whereabouts = :aboard }
  round
}

fn new_round(announcement: Announcement, previous_stretch: Stretch, cart: Cart) -> Round {
  traffic = Traffic(announcement)
  lanes = Lanes(traffic.journeys)
  waiting_places = lanes.waiting_places(announcement.stretch)
  Round {
    traffic,
    register: Register(announcement.rule),
    cart,
    newcomer: send_for_newcomer(announcement, waiting_places, [], cart.position),
    is_held: false,
    previous_stretch,
    lanes,
    waiting_places,
  }
}

pub fn Round.announcement(self) -> read Announcement { @traffic.announcement }
pub fn Round.rule(self) -> read Rule { @traffic.announcement.rule }
pub fn Round.stretch(self) -> Stretch { @traffic.announcement.stretch }
pub fn Round.timetable(self) -> Timetable { @traffic.announcement.timetable }

pub fn Round.phase(self) -> Phase { @timetable().phase(@clock) }
pub fn Round.is_over(self) -> Bool { @clock >= @timetable().end() }
pub fn Round.is_dazed(self) -> Bool { @clock < @dazed_until }
pub fn Round.is_cart_clear(self) -> Bool { @lanes.is_clear(@cart.position) }
pub fn Round.has_waiting_place(self) -> Bool { not @waiting_places.is_empty() }

pub fn Round.is_insisting(self) -> Bool {
  @newcomer.wish is not none and @announcement().mood == :insistent
}

pub fn Round.left_edge(self) -> F64 { glide.left_edge(@previous_stretch, @stretch(), @clock) }

// Plays a moment of the round, which has to be too short for a guest to pass through the cart.
pub fn Round.advance(edit self, time: Int, steering: Steering) -> List<Event> {
  proved require 1 <= time <= longest_moment

  // What was previewed is what's played, and no part of the preview is skipped.
  claim identical(@traffic, old @traffic)
  claim @clock == old @clock + if old @is_held { 0 } else { time }
  claim @is_held == (old @is_held and not result.has(:boarded))

  // The score and the tips are counted from the register, which gains just what's reported.
  claim @register.housed.size == old @register.housed.size + result.count(it => it is :housed(_))
  claim @register.tipped.size == old @register.tipped.size + result.count(it => it is :tipped(_))

  // These are spelled out in round_rules.stet.
  claim keeps_bumping_rules(old self, self, result)
  claim keeps_riding_rules(old self, self, result)
  claim keeps_knocking_rules(old self, self, time, result)
  claim keeps_vacancy_rules(old self, self, time, result)
  claim keeps_wishing_rules(old self, self, result)
  claim keeps_insisting_rules(old self, self, time, result)

  var events = List<Event>()
  if @tick(time) is some(event) { events.push(event) }
  @cart.roll(steering, F64(time) / 1000.0, @left_edge())
  if @collide() is some(event) { events.push(event) }
  if @pick_up() is some(event) { events.push(event) }
  if @wait_at_door(time) is some(room) { events.append(@deliver(room)) }
  events
}

fn Round.tick(edit self, time: Int) -> Event? {
  proved require time >= 0

  before = @phase()
  if not @is_held { @clock += time }
  if @phase() == before { return none }
  if @phase() == :closed { @newcomer.see_doors_close(not @register.housed.is_empty()) }
  :began(@phase())
}

fn Round.collide(edit self) -> Event? {
  if @is_dazed() { return none }
  traveler = try @traffic.touching(@cart.position, cart.radius, @clock)
  @cart.knock_away(traveler.position(), bump_speed)
  @dazed_until = @clock + daze_time
  :bumped(traveler.journey)
}

fn Round.pick_up(edit self) -> Event? {
  if not @newcomer.can_board(@cart.position) { return none }
  @newcomer.whereabouts = :aboard
  @is_held = false
  :boarded
}

// Gives the room whose door answers, once the knock has gone on for long enough.
fn Round.wait_at_door(edit self, time: Int) -> Room? {
  earlier = @knock.take()
  if not @newcomer.is_aboard() or @phase() != :open { return none }
  knock = try knock_by(@cart, earlier, time)
  if @has_tried(knock.room) { return none }
  if knock.time >= knock_time { return knock.room }
  @knock = knock
  none
}

// A door that has already answered isn't tried again, so one mistake only counts once.
fn Round.has_tried(self, room: Room) -> Bool {
  @refused.has(room) or @newcomer.declined.has(room) or @register.housed.has(room)
}

// What comes of a door's answering.
fn Round.deliver(edit self, room: Room) -> List<Event> {
  proved require @newcomer.is_aboard(), @knock is none, @phase() == :open

  if @is_declined(room) {
    @newcomer.declined.push(room)
    return [:declined(room)]
  }

  match @register.check_in(room, has_tip: @newcomer.would_tip_for(room)) {
    :welcome => {
      next =
        send_for_newcomer(@traffic.announcement, @waiting_places, @register.housed, @cart.position)
      housing_events(replace(edit @newcomer, next), room)
    }
    :taken(origin) => {
      @refused.push(room)
      [:refused(room, origin)]
    }
    :has_newcomer => []
  }
}

fn Round.is_declined(self, room: Room) -> Bool {
  @is_insisting() and not @newcomer.would_tip_for(room) and @rule().leaves_vacant(room)
}

fn housing_events(housed: Newcomer, room: Room) -> List<Event> {
  wish = housed.wish else return [:housed(room)]
  [:housed(room), if housed.would_tip_for(room) { :tipped(room) } else { :missed(wish) }]
}
