// What the manager announces through the night: a dozen set pieces, and then whatever comes to
// mind.
import random { Rng }
import ./announcement { Announcement, Mood }
import ./lanes { Lanes, is_any_dash_away }
import ./rule { Rule }
import ./step { Step }
import ./stretch { FirstColumn, Stretch }
import ./timetable { Timetable, shortest_preview }

// A rule of the manager's, and where along the hotel it's watched.
data Piece { steps: List<Step>, first_column: FirstColumn = 0 }

// Each kind of step is heard alone, or beside a familiar one, before the manager improvises with
// it.
const set_pieces: List<Piece> = [
  Piece { steps: [:add(1)] },
  Piece { steps: [:double] },
  Piece { steps: [:make_way(13, 4)] },
  Piece { steps: [:triple] },
  Piece { steps: [:double_evens] },
  Piece { steps: [:double, :add(3)] },
  Piece { steps: [:reverse_blocks(10), :add(4)] },
  Piece { steps: [:halve_fours] },
  Piece { steps: [:double_less_one], first_column: 5 },
  Piece { steps: [:reverse_blocks(5), :double], first_column: 5 },
  Piece { steps: [:add(1), :double_evens], first_column: 10 },
  Piece { steps: [:reverse_blocks(12), :make_way(31, 5)], first_column: 10 },
]

const last_resort = Piece { steps: [:double] }

// The manager tries this many pieces before the last resort. About one in four is fair, or more, so
// all of them fail less than once in 10^20 announcements. The limit is there so that the loop ends.
const most_tries = 200

// The player has four improvised announcements of two steps to get used to, before those of three.
const last_of_two_steps = 16

// The announcements of a night at which newcomers begin to wish, and to insist.
pub const first_wishes = 4
pub const first_insisting = 13

// A night's `seed` decides what's improvised and which friends are named. A rehearsal repeats one
// rule of the player's own, at the pace of a real night.
pub type Program = night(seed: Int) | rehearsal(rule: Rule, stretch: Stretch, wishes: Wishes)

// Whether a rehearsal's newcomers wish, and insist. If so, `seed` decides which friends are named.
pub type Wishes = off | on(seed: Int)

pub fn Program.is_rehearsal(self) -> Bool { self is :rehearsal(_, _, _) }
pub fn Program.has_wishes(self) -> Bool { self is not :rehearsal(_, _, :off) }

// `number` counts from 1.
pub fn Program.announcement(self, number: Int) -> Announcement {
  claim if self is :rehearsal(rule, stretch, _) {
    result.rule == rule and result.stretch == stretch
  }

  claim if self is :night(_) { result.rule.sign is none }

  claim result.mood == match self {
    :night(_) => if number >= 13 {
      Mood.insistent
    } else if number >= 4 {
      :hopeful
    } else {
      :easygoing
    }
    :rehearsal(_, _, wishes) => if wishes == :off { :easygoing } else { :insistent }
  }

  move = match self {
    :night(seed) => choose_move(number, seed)
    :rehearsal(rule, stretch, _) => schedule(rule, stretch, number)
  }

  Announcement { ..move, mood: @mood_at(number), wish_seed: @wish_seed_at(number) }
}

fn Program.mood_at(self, number: Int) -> Mood {
  if not @has_wishes() { return :easygoing }
  if @is_rehearsal() or number >= first_insisting { return :insistent }
  if number >= first_wishes { :hopeful } else { :easygoing }
}

// A night has one even before anyone wishes. That tells its first announcement from the last
// night's, so that the page draws the paths afresh.
fn Program.wish_seed_at(self, number: Int) -> u64 {
  :night(seed) | :rehearsal(_, _, :on(seed)) = self else return 0
  var rng = random.stream(seed, number)
  rng.next()
}

fn choose_move(number: Int, seed: Int) -> Announcement {
  if set_pieces.get(number - 1) is some(piece) { return piece.scheduled(number) }

  step_count = if number > last_of_two_steps { 3 } else { 2 }
  var rng = random.stream(seed, number)
  for _ in 0..most_tries {
    proposed = improvise(edit rng, step_count).scheduled(number)
    if is_fair(proposed) { return proposed }
  }

  last_resort.scheduled(number)
}

// The guests get quicker and bring more luggage as the night goes on. There's more time to read a
// longer rule, and while the player is still learning.
pub fn schedule(rule: Rule, stretch: Stretch, number: Int) -> Announcement {
  reading_time = 1500 * min(rule.steps.size, 3) + if number <= 3 { 1500 } else { 0 }
  timetable = Timetable {
    preview: shortest_preview + reading_time,
    flight: max(8200 - 120 * number, 4500),
    bags: min(3 + number / 4, 7),
  }

  Announcement { rule, stretch, timetable }
}

fn Piece.scheduled(self, number: Int) -> Announcement {
  schedule(Rule { steps: @steps }, Stretch { first_column: @first_column }, number)
}

fn improvise(edit rng: Rng, step_count: Int) -> Piece {
  first_column = rng.below(4) * 5
  kinds: List<Step> = [
    :add(1 + rng.below(9)),
    :make_way(first_column * 2 + 7 + rng.below(16), 3 + rng.below(6)),
    :double,
    :double_less_one,
    :triple,
    :double_evens,
    :reverse_blocks(3 + rng.below(10)),
    :halve_fours,
  ]
  Piece { steps: rng.sample(kinds, Size(step_count)), first_column }
}

// There have to be rooms to find and places to wait, and a crowd that's neither thin nor too fast.
// One of those places has to be a dash from a vacancy, so that a porter can win at any pace.
fn is_fair(announcement: Announcement) -> Bool {
  stretch = announcement.stretch
  journeys = stretch.journeys(announcement.rule)
  vacancies = stretch.vacancies(announcement.rule)
  is_good_crowd =
    24 <= journeys.size <= 56 and journeys.all(journey => (journey.to - journey.from).abs() <= 90)
  if vacancies.size < 3 or not is_good_crowd { return false }

  waiting_places = Lanes(journeys).waiting_places(stretch)
  waiting_places.size >= 10 and is_any_dash_away(waiting_places, vacancies)
}
