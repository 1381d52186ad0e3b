// Everything that's settled about a round before it begins.
import ./rule { Rule }
import ./stretch { Stretch }
import ./timetable { Timetable }

// How much newcomers care which room they get.
pub type Mood =
  | easygoing  // They have no wishes.
  | hopeful    // They wish, but take any vacancy.
  | insistent  // One who has a wish takes no other room.

pub data Announcement {
  rule: Rule,
  stretch: Stretch,
  timetable: Timetable,
  mood: Mood = :easygoing,
  wish_seed: u64 = 0,  // This decides which friends are named.
}
