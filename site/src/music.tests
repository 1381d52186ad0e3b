import ./program { Program }

test "the waltz plays each beat once, and only while the guests move" {
  doubling = Program.night(0).announcement(2)
  frame = each(7, 16, 100)
  var tune = List<Int>()
  for now in frame..20_000 by frame {
    notes = waltz(doubling, now - frame, now)
    if notes.first() is some(note) { tune.push(note.pitch) }
    if now < doubling.timetable.preview { expect notes.is_empty() }
  }

  expect tune[..6] == [4, 9, 14, 19, 24, 2] and tune.size == 39
}

expect Note { pitch: 9 }.frequency().is_near(440.0, 0.1)
