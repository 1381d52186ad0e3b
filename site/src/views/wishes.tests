// These play rehearsals with wishes, and read back what the page says of them.
import test_tabs { BrowserTab, css, wait }
import ../helpers/drafting { draft, longest_rule, rehearse, rehearse_for, wishes_checkbox }
import ../helpers/layout { pictures_on_screens }
import ../helpers/playing {
  end_early, fetch_newcomer, knock_at, lead_to, wait_for_doors, wait_for_timer,
}
import ../helpers/reading { advice, green_mats, score, stars, timer, tips, wish }
import ../step { Step }
import ../vector { Vector }

with test_tabs

// Rooms 13 to 16 are vacant, and the friend is from 13 or 14.
const making_way: List<Step> = [:make_way(13, 4)]

// Nobody crosses here when the rooms from 13 on make way. From them, the cart can run along the
// wall to rooms 15 and 16, behind the last bags.
const by_odd_wall = Vector { x: 480.0, y: 20.0 }
const by_even_wall = Vector { x: 480.0, y: 428.0 }

test "the checkbox is off at first, and gives a rehearsal wishes only while it's ticked" {
  tab = draft(making_way)
  expect not tab.is_checked(wishes_checkbox)
  for has_wishes in [false, true, false] {
    if tab.is_checked(wishes_checkbox) != has_wishes { tab.click(wishes_checkbox) }
    for button in ["Rehearse it", "Rehearse again"] {
      tab.click(button)
      expect wish(tab).starts_with("Only by my friend from room 1") == has_wishes
      expect tab.count(css(".wish")) == if has_wishes { 1 } else { 0 }
      expect tips(tab) == if has_wishes { "0 tips" } else { "" }
      end_early(tab)
      expect tab.is_visible("0 tips earned") == has_wishes
    }

    tab.click("Back to the desk")
    expect tab.is_checked(wishes_checkbox) == has_wishes
  }
}

test "a rehearsal marks the vacancies, and leaves the wish to be worked out" {
  tab = draft(making_way)
  rehearse(tab, has_wishes: true)
  expect green_mats(tab) == ["13", "14", "15", "16"] and tab.count(css(".wished")) == 0
  fetch_newcomer(tab)
  expect advice(tab)
    == "Work out the friend's new room and a vacancy by it, and wait where your ring is green."
}

test "rehearsing again can bring either friend" {
  (tab, friend) = (draft(making_way), each(13, 14))
  rehearse_for(tab, friend)
  expect tab.is_visible("Only by my friend from room {friend}.")
}

test "the wish can be read during a pause, and during another remark" {
  set_time_limit(2m)
  tab = draft(making_way)
  rehearse_for(tab, 13)
  wait_for_doors(tab, by_odd_wall)
  knock_at(tab, 11)
  tab.press("p")
  expect advice(tab) == "The guest in room 11 stays put." and stars(tab) == "4 of 5 stars"
  expect tab.is_visible("Paused") and tab.is_visible("Only by my friend from room 13.")
}

test "one who insists declines a vacancy just once, and can still be housed by their friend" {
  set_time_limit(2m)
  tab = draft(making_way)
  rehearse_for(tab, 13)
  wait_for_doors(tab, by_even_wall)
  knock_at(tab, 16)
  expect advice(tab) == "Room 16 is vacant, but it isn't by my friend."
  expect tab.texts(css(".shout")) == ["Not here!"]
  wait(3s)
  expect tab.count(css(".shout, .knock")) == 0 and tab.count(css(".passenger")) == 1
  expect (score(tab), stars(tab)) == ("0", "5 of 5 stars")

  knock_at(tab, 15)
  wait(700ms)
  expect advice(tab) == "Room 15 is by their friend, which earns a tip."
  expect (score(tab), tips(tab), wish(tab)) == ("1", "1 tip", "Only by my friend from room 14.")
}

test "two wishes granted make a score of 2 and 2 tips, which the report marks" {
  set_time_limit(2m)
  tab = draft(making_way)
  rehearse_for(tab, 13)
  wait_for_doors(tab, by_odd_wall)
  knock_at(tab, 15)
  fetch_newcomer(tab)
  knock_at(tab, 16)
  wait(1s)
  expect (score(tab), tips(tab), wish(tab)) == ("2", "2 tips", "")

  end_early(tab)
  expect tab.texts(css(".report h2, .report .tips")) == ["2 guests housed", "2 tips earned"]
  expect tab.texts(css(".report .rooms")) == ["rooms 15 (tip), 16 (tip)"]
  expect tab.stored(:local, "best") is none
}

test "when the doors close on one who insists, the page gives the friend and no other vacancy" {
  set_time_limit(2m)
  tab = draft(making_way)
  rehearse_for(tab, 13)
  wait_for_doors(tab, by_even_wall)
  knock_at(tab, 14)
  wait_for_timer(tab, "Doors closed")
  expect advice(tab) == "You housed nobody." and (score(tab), stars(tab)) == ("0", "4 of 5 stars")
  expect wish(tab) == "My friend went 13 → 17. Room 15 would have done."

  wait(2500ms)
  expect tab.count(css(".passenger")) == 1
  expect wish(tab) is "Only by my friend from room 13." | "Only by my friend from room 14."
}

fn grant_first_wish() -> BrowserTab {
  tab = draft(making_way)
  rehearse_for(tab, 13)
  wait_for_doors(tab, by_odd_wall)
  knock_at(tab, 15)
  expect (tips(tab), wish(tab)) == ("1 tip", "Only by my friend from room 14.")
  tab
}

test "after a housing, the wish of a newcomer who's left waiting just goes" {
  set_time_limit(4m)
  tab = grant_first_wish()
  before = pictures_on_screens(tab)
  wait_for_timer(tab, "Doors closed")
  expect wish(tab) == "" and not tab.screen().contains("would have done")
  expect pictures_on_screens(tab) == before

  // It doesn't come back if they're fetched now.
  fetch_newcomer(tab)
  expect (timer(tab), wish(tab)) == ("Doors closed", "")
}

test "after a housing, the wish of a newcomer who's aboard is explained" {
  set_time_limit(2m)
  tab = grant_first_wish()
  fetch_newcomer(tab)
  wait_for_timer(tab, "Doors closed")
  wait(1900ms)
  expect wish(tab) == "My friend went 14 → 18. Room 16 would have done."
  wait(400ms)
  expect wish(tab).starts_with("Only by my friend")
}

test "with nobody housed, the wish of a newcomer who was never fetched is explained" {
  set_time_limit(2m)
  tab = draft(making_way)
  rehearse_for(tab, 13)

  // The first round waits for the porter, so it's in the second that nobody is fetched.
  wait_for_doors(tab, by_odd_wall)
  knock_at(tab, 15)
  wait_for_timer(tab, "Guests move in 7")
  lead_to(tab, by_odd_wall)
  explanation = match wish(tab) {
    "Only by my friend from room 13." => "My friend went 13 → 17. Room 15 would have done."
    else => "My friend went 14 → 18. Room 16 would have done."
  }

  wait_for_timer(tab, "Doors closed")
  expect tab.count(css(".newcomer")) == 1 and tab.count(css(".passenger")) == 0
  expect (advice(tab), wish(tab)) == ("You housed nobody.", explanation)
}

test "the report repeats the wish that was missed with the last star" {
  set_time_limit(2m)
  tab = draft(making_way)
  rehearse_for(tab, 13)
  wait_for_doors(tab, by_odd_wall)
  for room in [11, 9, 7, 5] { knock_at(tab, room) }
  wait(4s)
  expect tab.texts(css(".last-star")) == [
    "That was the last star. You housed nobody. “My friend went 13 → 17. Room 15 would have done.”",
  ]
}

test "nobody wishes in a rehearsal where no waiting place was found" {
  tab = draft([:double, :double], first_room: 31)
  rehearse(tab, has_wishes: true)
  expect tab.count(css(".passenger")) == 1 and wish(tab) == ""
}

test "the working of three steps doesn't move the picture either" {
  set_time_limit(4m)
  tab = draft(longest_rule)
  rehearse(tab, has_wishes: true)
  wait(1s)
  expect wish(tab).starts_with("Only by my friend")
  before = pictures_on_screens(tab)

  // The cart stays where the newcomer was waiting.
  fetch_newcomer(tab)
  wait(15s)
  wait_for_timer(tab, "Doors closed")
  expect wish(tab).split_text("→").list().size == 4
  expect pictures_on_screens(tab) == before
}
