// What the page tells the player as a round goes on.
import ./game { News, good_review, tips_for_star }
import ./round { Round }
import ./step { Room }
import ./wish { Wish }
import ./wording

pub type Tone = good | bad

// `shout` appears beside the cart, and `text` explains it below the courtyard.
pub data Remark { shout: Text, text: Text, tone: Tone }

// `batch` is all the news that came with this piece. Only the last remark on it will be seen.
pub fn remark_on(news: News, round: Round, batch: [News] = []) -> Remark? {
  match news {
    :event(:housed(room)) => good("+1", "Nobody was sent to room {room}, so it's the newcomer's.")
    :event(:tipped(_)) if batch.has(:star_regained) =>
      good("+1 ★", "That earns a tip, and {good_review} at one announcement wins back a star.")
    :event(:tipped(room)) => good("+1, tip!", "Room {room} is by their friend, which earns a tip.")
    :event(:missed(wish)) if batch.has(:star_regained) =>
      good("+1 ★", "{good_review} housed wins a star. Their {missed_friend(wish, round)}")
    :event(:missed(wish)) => good("+1", "No tip. Their {missed_friend(wish, round)}")
    :event(:declined(room)) => bad("Not here!", "Room {room} is vacant, but it isn't by my friend.")
    :event(:refused(room, from)) if from == room =>
      bad("Taken!", "The guest in room {room} stays put.")
    :event(:refused(room, from)) => {
      working = wording.worked_example(round.rule(), from)
      bad("Taken!", "Room {room} goes to the guest from room {from} ({working}).")
    }
    :event(:bumped(journey)) => {
      bad("Bump!", "You crossed the party going from room {journey.from} to room {journey.to}.")
    }
    :nobody_housed if round.is_insisting() => bad("Too late!", "You housed nobody.")
    :nobody_housed => bad("Too late!", "You housed nobody. {vacancies_in_words(round)}")
    :star_regained =>
      good("+1 ★", "That's {good_review} at one announcement, which wins back a star.")
    :star_for_tips if batch.has(:star_regained) => good(
      "+2 ★",
      "That's {good_review} at one announcement and {tips_for_star} tips, which wins back two stars.",
    )
    :star_for_tips => good("+1 ★", "Every {tips_for_star} tips win back a star.")
    else => none
  }
}

fn good(shout: Str, text: Str) -> Remark { Remark { shout, text, tone: :good } }
fn bad(shout: Str, text: Str) -> Remark { Remark { shout, text, tone: :bad } }

fn vacancies_in_words(round: Round) -> Text {
  rooms = round.stretch().vacancies(round.rule())
  match rooms.size {
    1 => "Room {rooms[0]} was vacant."
    0..=5 => "Rooms {wording.room_list(rooms)} were vacant."
    else => "Rooms {wording.room_list(rooms[..5])} and more were vacant."
  }
}

// What the newcomer asks for. After the doors close, they may say what would have pleased them.
pub fn request(round: Round) -> Text? {
  wish = try round.newcomer.wish
  if round.newcomer.is_wish_explained { return "My {missed_friend(wish, round)}" }
  if round.phase() == :closed { return none }
  friend = "my friend from room {wish.friend.from}"
  if round.is_insisting() { "Only by {friend}." } else { "By {friend}, please." }
}

fn missed_friend(wish: Wish, round: Round) -> Text {
  working = wording.worked_example(round.rule(), wish.friend.from)
  rooms = if wish.rooms.size == 1 { "Room" } else { "Rooms" }
  "friend went {working}. {rooms} {wording.room_list(wish.rooms)} would have done."
}

// What to do next.
pub fn advice(round: Round, marks_vacancies: Bool, is_wish_marked: Bool) -> Text {
  if round.is_held {
    return "Steer to the newcomer in the green hat. The manager will wait."
  }

  match (round.phase(), round.newcomer.whereabouts) {
    (:closed, _) =>
      "Any rooms that are left go to an endless coach party, so the hotel is full again."
    (_, :absent) => "That was the last vacancy in reach. Keep clear until everyone is in."
    (_, :waiting(_)) => "Fetch the newcomer in the green hat."
    (:preview | :open, _) if is_wish_marked =>
      "The gold doormats earn a tip. They're next door to the friend's new room, or face it."
    (:open, _) if round.is_insisting() =>
      "Only a vacancy next door to the friend's new room, or facing it, will do."
    (:open, _) if round.newcomer.wish is not none =>
      "Any vacancy will do. One next door to the friend's new room, or facing it, earns a tip."
    (:preview, _) if round.newcomer.wish is not none =>
      "Work out the friend's new room and a vacancy by it, and wait where your ring is green."
    (:open, _) if marks_vacancies => "Stop on a green doormat to knock."
    (:open, _) => "Stop on the doormat of a room that nobody was sent to."
    (:leaving, _) => "Wait for the bags to come out."
    (:preview, _) if not round.has_waiting_place() => wording.no_waiting_place
    (:preview, _) if marks_vacancies =>
      "Wait between the paths. Your ring is green where nobody will cross."
    (:preview, _) => "Work out which rooms nobody is sent to, and wait where your ring is green."
  }
}

pub fn countdown(round: Round) -> Text {
  timetable = round.timetable()
  if round.is_held { return "Waiting for the porter" }
  match round.phase() {
    :preview => "Guests move in {max((timetable.preview - round.clock).ceil_div(1000), 1)}"
    :leaving => "Everybody change rooms!"
    :open => "Doors close in {(timetable.closing() - round.clock).ceil_div(1000)}"
    :closed => "Doors closed"
  }
}

// A room whose guest crosses the screen, to work the rule through for.
pub fn example_room(round: Round) -> Room {
  first = round.stretch().first_room() + 4
  journey = round.traffic.journeys.first_where(journey => journey.from >= first)
  journey?.from else first
}
