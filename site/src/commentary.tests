import ./helpers/seed { page_seed }
import ./program { Program }
import ./round { close_doors, stop_at, with_friend }
import ./stretch { Journey }

fn said(news: News, number: Int) -> Text? {
  remark_on(news, Round.first(Program.night(0).announcement(number))).map(remark => remark.text)
}

expect said(:nobody_housed, 3) == "You housed nobody. Rooms 13, 14, 15, 16 were vacant."
expect said(:nobody_housed, 4) == "You housed nobody. Rooms 1, 2, 4, 5, 7 and more were vacant."
expect said(:event(:refused(5, 5)), 5) == "The guest in room 5 stays put."
expect said(:event(:refused(13, 5)), 6) == "Room 13 goes to the guest from room 5 (5 → 10 → 13)."
expect said(:event(:refused(20, 40)), 8) == "Room 20 goes to the guest from room 40 (40 → 20)."

test "the example is a guest who moves" {
  expect example_room(Round.first(Program.night(0).announcement(3))) == 13
  expect example_room(Round.first(Program.night(0).announcement(9))) == 15
}

test "a newcomer asks nicely at first, and insists later" {
  expect request(Round.first(Program.night(0).announcement(3))) is none
  expect request(with_friend(7, Program.night(0).announcement(4)))
    == "By my friend from room 7, please."
  expect request(with_friend(10, Program.night(page_seed).announcement(13)))
    == "Only by my friend from room 10."
}

test "once the doors have closed, the newcomer gives the working and the rooms" {
  var round = with_friend(10, Program.night(page_seed).announcement(13))
  close_doors(edit round)
  expect request(round) == "My friend went 10 → 13 → 26. Rooms 24, 25 would have done."
}

// What's left on the page after a batch of news at the fourth announcement.
fn last_said(batch: [News]) -> Text? {
  round = Round.first(Program.night(0).announcement(4))
  batch.filter_map(news => remark_on(news, round, batch: batch)).last().map(remark => remark.text)
}

const by_seven = Wish { friend: Journey { from: 7, to: 21 }, rooms: [19, 22, 23] }

test "a missed wish is explained, even if the same knock wins a star" {
  expect last_said([:event(:housed(20)), :event(:missed(by_seven))])
    == "No tip. Their friend went 7 → 21. Rooms 19, 22, 23 would have done."
  expect last_said([:event(:housed(20)), :star_regained, :event(:missed(by_seven))])
    == "3 housed wins a star. Their friend went 7 → 21. Rooms 19, 22, 23 would have done."
}

test "each star that a knock wins is explained" {
  (housed, tipped) = (News.event(:housed(19)), News.event(:tipped(19)))
  expect last_said([housed, tipped, :star_for_tips]) == "Every 5 tips win back a star."
  expect last_said([housed, :star_regained, tipped])
    == "That earns a tip, and 3 at one announcement wins back a star."
  expect last_said([housed, :star_regained, tipped, :star_for_tips])
    == "That's 3 at one announcement and 5 tips, which wins back two stars."
  expect last_said([housed, :star_regained])
    == "That's 3 at one announcement, which wins back a star."
}

test "the advice says what a wish is worth" {
  var hopeful = Round.first(Program.night(0).announcement(5))
  var insisting = Round.first(Program.night(page_seed).announcement(13))
  var wishless = Round.first(Program.night(2).announcement(13))
  stop_at(edit hopeful, 2)
  stop_at(edit insisting, 1)
  stop_at(edit wishless, 1)
  expect advice(hopeful, false, false)
    == "Any vacancy will do. One next door to the friend's new room, or facing it, earns a tip."
  expect advice(insisting, each(false, true), false)
    == "Only a vacancy next door to the friend's new room, or facing it, will do."
  expect advice(wishless, false, false) == "Stop on the doormat of a room that nobody was sent to."
}
