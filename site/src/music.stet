// The notes that the game plays.
import ./announcement { Announcement }
import ./game { News }

// `pitch` is in semitones above middle C, and the times are in seconds.
pub data Note { pitch: Int, delay: F64 = 0.0, length: F64 = 0.7, volume: F64 = 0.14 }

pub fn Note.frequency(self) -> F64 { 261.63 * (F64(@pitch) / 12.0).exp2() }

fn run_of(pitches: [Int], gap: F64, length: F64 = 0.7) -> List<Note> {
  List.filled_by(pitches.size, i => Note { pitch: pitches[i], delay: F64(i) * gap, length })
}

pub fn jingle(news: News) -> List<Note> {
  match news {
    :announced => run_of([16, 12, 7], 0.22, length: 1.2)
    :event(:boarded) => run_of([12, 19], 0.06, length: 0.25)
    :event(:housed(_)) => run_of([12, 16, 19, 24], 0.07)
    :event(:declined(_)) => run_of([7, 4], 0.16, length: 0.3)
    :event(:refused(_, _)) => run_of([-5, -6], 0.16, length: 0.3)
    :event(:bumped(_)) => run_of([-11, -12, -17], 0.02, length: 0.35)
    :event(:tipped(_)) => [Note { pitch: 36, delay: 0.3, length: 0.3, volume: 0.08 }]
    :event(:began(_) | :missed(_)) => []
    :nobody_housed => run_of([0, -1, -2, -3], 0.2, length: 0.4)
    :star_regained | :star_for_tips => [
      Note { pitch: 28, delay: 0.35 },
      Note { pitch: 31, delay: 0.45 },
    ]
  }
}

const beat_time = 280
const scale: List<Int> = [0, 2, 4, 7, 9, 12, 14, 16, 19, 21, 24]
const bass_line: List<Int> = [-12, -15, -19, -17]

// The guests move to a waltz. Its tune is the rule: each beat plays the next guest's new room
// number. This gives the notes that fall after `from` on the round's clock, up to and including
// `to`.
pub fn waltz(announcement: Announcement, from: Int, to: Int) -> List<Note> {
  timetable = announcement.timetable
  beat = (to - timetable.preview).floor_div(beat_time)
  beat_at = timetable.preview + beat * beat_time
  if beat < 0 or beat_at <= from or beat_at >= timetable.closing() { return [] }

  room = announcement.rule.destination(beat + 1)
  var notes: List<Note> = [Note { pitch: scale[room % scale.size], length: 0.45, volume: 0.045 }]
  if beat % 3 == 0 {
    notes.push(Note { pitch: bass_line[beat / 6 % 4], volume: 0.08 })
  }

  notes
}
