// These read back the report at the end of a night or a rehearsal.
import test_tabs { css }
import ../helpers/drafting { draft, rehearse }
import ../helpers/playing { begin_playing, end_early }

with test_tabs

test rank {
  1  => "Trainee bellhop"
  5  => "Trainee bellhop"
  6  => "Night porter"
  14 => "Night porter"
  15 => "Head porter"
  29 => "Head porter"
  30 => "Concierge of the countable"
  49 => "Concierge of the countable"
  50 => "Hilbert's right hand"
}

test "with no best yet, a night's report says what to do, and Escape goes to the lobby" {
  tab = begin_playing()
  end_early(tab)
  expect tab.texts(css(".report .best"))
    == ["Pick up a newcomer, and stop on the doormat of a vacant room."]
  tab.press("escape")
  expect tab.is_visible("Start the night shift")
}

test "a rehearsal's report says that it doesn't count, and Escape goes to the desk as it was" {
  tab = draft([:triple, :add(5)])
  rehearse(tab)
  end_early(tab)
  expect tab.texts(css(".report .best")) == ["A rehearsal doesn't count toward your best."]
  expect tab.count(css(".last-star")) == 0
  tab.press("escape")
  expect tab.is_visible("The manager's desk")
  expect tab.texts(css(".formula")) == ["n → 3n", "n → n + 5"]
}
