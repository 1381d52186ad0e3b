import ./program
import ./round { close_doors, with_friend }

fn said(news: News, number: Int) -> Text? {
  remark_on(news, Round.first(program.announcement(number, 0))).map(remark => remark.text)
}

expect said(:nobody_housed, 3) == "You housed nobody. Rooms 13, 14, 15, 16 were vacant."
expect said(:nobody_housed, 4) == "You housed nobody. Rooms 1, 2, 4, 5, 7 and more were vacant."
expect said(:event(:refused(5, 5)), 5) == "The guest in room 5 stays put."
expect said(:event(:refused(13, 5)), 6) == "Room 13 goes to the guest from room 5 (5 → 10 → 13)."
expect said(:event(:refused(20, 40)), 8) == "Room 20 goes to the guest from room 40 (40 → 20)."

test "the example is a guest who moves" {
  expect example_room(Round.first(program.announcement(3, 0))) == 13
  expect example_room(Round.first(program.announcement(9, 0))) == 15
}

test "a newcomer asks nicely at first, and insists later" {
  expect request(Round.first(program.announcement(3, 0))) is none
  expect request(with_friend(7, program.announcement(4, 0))) == "By my friend from room 7, please."
  expect request(with_friend(10, program.announcement(13, 330_359_800)))
    == "Only by my friend from room 10."
}

test "once the doors have closed, the newcomer gives the working and the rooms" {
  var round = with_friend(10, program.announcement(13, 330_359_800))
  close_doors(edit round)
  expect request(round) == "My friend went 10 → 13 → 26. Rooms 24, 25 would have done."
}
