// What the manager announces through the night: a dozen set pieces, and then whatever comes to
// mind.
import random { Rng }
import ./announcement { Announcement, Mood }
import ./lanes { Lanes, is_any_dash_away }
import ./rule { Rule }
import ./step { Step }
import ./stretch { FirstColumn, Stretch }
import ./timetable { Timetable, shortest_preview }

data Draft { steps: List<Step>, first_column: FirstColumn = 0 }

// Each kind of step is heard alone, or beside a familiar one, before the manager improvises with
// it.
const set_pieces: List<Draft> = [
  Draft { steps: [:add(1)] },
  Draft { steps: [:double] },
  Draft { steps: [:make_way(13, 4)] },
  Draft { steps: [:triple] },
  Draft { steps: [:double_evens] },
  Draft { steps: [:double, :add(3)] },
  Draft { steps: [:reverse_blocks(10), :add(4)] },
  Draft { steps: [:halve_fours] },
  Draft { steps: [:double_less_one], first_column: 5 },
  Draft { steps: [:reverse_blocks(5), :double], first_column: 5 },
  Draft { steps: [:add(1), :double_evens], first_column: 10 },
  Draft { steps: [:reverse_blocks(12), :make_way(31, 5)], first_column: 10 },
]

const last_resort = Draft { steps: [:double] }

// The announcements of a night at which newcomers begin to wish, and to insist.
pub const first_wishes = 4
pub const first_insisting = 13

// A rehearsal repeats one rule of the player's own, at the pace of a real night. Its newcomers
// wish, and insist, only if it has a seed to pick their friends by.
pub type Program = night(seed: Int) | rehearsal(rule: Rule, stretch: Stretch, seed: Int?)

pub fn Program.announcement(self, number: Int) -> Announcement {
  claim if self is :rehearsal(rule, stretch, _) {
    result.rule == rule and result.stretch == stretch
  }

  claim if self is :night(_) { result.rule.sign is none }

  claim result.mood == match self {
    :night(_) => if number >= 13 {
      Mood.insistent
    } else if number >= 4 {
      :hopeful
    } else {
      :easygoing
    }
    :rehearsal(_, _, seed) => if seed is none { :easygoing } else { :insistent }
  }

  match self {
    :night(seed) => announcement(number, seed)
    :rehearsal(rule, stretch, none) => schedule(rule, stretch, number)
    :rehearsal(rule, stretch, some(seed)) =>
      with_wishes(schedule(rule, stretch, number), :insistent, number, seed)
  }
}

// `number` counts from 1, and `seed` decides what's improvised and which friends are named.
pub fn announcement(number: Int, seed: Int) -> Announcement {
  with_wishes(choose_move(number, seed), mood_at(number), number, seed)
}

fn mood_at(number: Int) -> Mood {
  if number < first_wishes { return :easygoing }
  if number < first_insisting { :hopeful } else { :insistent }
}

fn with_wishes(plain: Announcement, mood: Mood, number: Int, seed: Int) -> Announcement {
  var rng = random.stream(seed, number)
  Announcement { ..plain, mood, wish_seed: rng.next() }
}

fn choose_move(number: Int, seed: Int) -> Announcement {
  if set_pieces.get(number - 1) is some(draft) { return draft.scheduled(number) }

  var rng = random.stream(seed, number)
  for _ in 0..200 {
    proposed = improvise(edit rng, if number > 16 { 3 } else { 2 }).scheduled(number)
    if is_fair(proposed) { return proposed }
  }

  last_resort.scheduled(number)
}

// The guests get quicker and bring more luggage as the night goes on. There's more time to read a
// longer rule, and while the player is still learning.
pub fn schedule(rule: Rule, stretch: Stretch, number: Int) -> Announcement {
  reading_time = 1500 * min(rule.steps.size, 3) + if number <= 3 { 1500 } else { 0 }
  timetable = Timetable {
    preview: shortest_preview + reading_time,
    flight: max(8200 - 120 * number, 4500),
    bags: min(3 + number / 4, 7),
  }

  Announcement { rule, stretch, timetable }
}

fn Draft.scheduled(self, number: Int) -> Announcement {
  schedule(Rule { steps: @steps }, Stretch { first_column: @first_column }, number)
}

fn improvise(edit rng: Rng, step_count: Int) -> Draft {
  first_column = rng.below(4) * 5
  kinds: List<Step> = [
    :add(1 + rng.below(9)),
    :make_way(first_column * 2 + 7 + rng.below(16), 3 + rng.below(6)),
    :double,
    :double_less_one,
    :triple,
    :double_evens,
    :reverse_blocks(3 + rng.below(10)),
    :halve_fours,
  ]
  Draft { steps: rng.sample(kinds, Size(step_count)), first_column }
}

// There have to be rooms to find and places to wait, and a crowd that's neither thin nor too fast.
// One of those places has to be a dash from a vacancy, so that a porter can win at any pace.
fn is_fair(announcement: Announcement) -> Bool {
  stretch = announcement.stretch
  journeys = stretch.journeys(announcement.rule)
  vacancies = stretch.vacancies(announcement.rule)
  is_good_crowd =
    24 <= journeys.size <= 56 and journeys.all(journey => (journey.to - journey.from).abs() <= 90)
  if vacancies.size < 3 or not is_good_crowd { return false }

  waiting_places = Lanes(journeys).waiting_places(stretch)
  waiting_places.size >= 10 and is_any_dash_away(waiting_places, vacancies)
}
