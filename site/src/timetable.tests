const sample = Timetable { preview: 5000, flight: 7000, bags: 3 }

test "the phases follow one another" {
  phases = [0, 5000, 5001, 6999, 7000, 14_699, 14_700].map(clock => sample.phase(clock))
  expect phases == [:preview, :preview, :leaving, :leaving, :open, :open, :closed]
}

test "bags follow their guest at even gaps" {
  expect sample.progress(0, 8500) == 0.5
  expect sample.progress(2, 9500) == 0.5
  expect sample.progress(2, 6000) is none
  expect sample.progress(0, 12_000) is none
  expect sample.progress(4, 9500) is none
}
