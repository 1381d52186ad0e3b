import test_tabs { BoundingBox, BrowserTab, css, open_blank_tab, open_tab, wait }
import ./helpers/drafting { choose_steps, draft, longest_rule, rehearse }
import ./helpers/layout { expect_whole_and_apart, is_inside, parts_of_game, wish_part }
import ./step { Step }

with test_tabs

// These steps have the most fields at the desk, or the longest words.
const long_rule: List<Step> = [:reverse_blocks(7), :halve_fours, :make_way(13, 4)]

test "the first screen previews a doubling, and then the guests make it" {
  tab = open_tab("/")
  expect tab.count(css(".room.lit")) == 34 and tab.count(css(".guest")) == 0
  expect tab.attribute(css("#path-3 .line"), "d") == "M 120 -34 C 120 268.8 200 179.2 200 482"

  wait(5s)
  expect tab.count(css(".room.lit")) == 0 and tab.count(css(".guest")) == 32

  wait(6s)
  expect tab.texts(css(".room.lit .room-number")) == List.filled_by(17, i => "{2 * i + 2}")
}

test "the first screen goes on to another announcement, and says which" {
  tab = open_tab("/")
  tab.set_frame_rate(10)
  expect tab.texts(css(".proclamation")) == ["“Double your number!”"]
  wait(17s)
  expect tab.texts(css(".proclamation")) == ["“Reverse each block of 10; then move up 4 rooms!”"]
  expect tab.count(css(".guest")) == 0
}

test "the first screen keeps still for someone who has asked for less motion" {
  tab = open_blank_tab()
  tab.set_reduced_motion(true)
  tab.visit("/")
  wait(4s)
  expect tab.count(css(".guest")) == 0 and tab.count(css(".arrow")) == 32
}

test "the longest announcement fits above the courtyard on any screen" {
  set_time_limit(2m)
  (width, height) = each((360, 640), (844, 390), (768, 1024), (1000, 640), (1280, 800))
  tab = open_tab("/")
  tab.resize(width, height)
  expect not tab.overflows_horizontally(css("html"))

  tab.click("Be the manager")
  choose_steps(tab, long_rule)
  expect not tab.overflows_horizontally(css("html, .desk"))

  rehearse(tab)
  wait(1s)
  words = tab.bounding_box(css(".steps"))
  picture = tab.bounding_box(css(".courtyard"))
  expect not tab.overflows_horizontally(css("html"))
  expect not words.overlaps(tab.bounding_box(css(".timeline"))) and not words.overlaps(picture)
  expect picture.y + picture.height <= F64(height)
}

// These are on either side of each size at which the styles change, in both orientations.
fn screen_sizes() -> List<(Int, Int)> {
  [320, 360, 540, 550, 700, 710, 960, 970, 1280].flat_map(width => {
    [(width, 320), (width, 510), (width, 520), (width, 1000)]
  })
}

test "the longest words in the lobby and the game are whole and apart, on any screen" {
  set_time_limit(4m)
  tab = open_tab("/")
  tab.set_frame_rate(10)
  tab.store(:local, "best", "120")
  for (width, height) in screen_sizes() {
    tab.resize(width, height)
    expect_whole_and_apart(tab, height, ["header", ".courtyard", ".advice > span"])
  }

  tab.click("Be the manager")
  choose_steps(tab, longest_rule)
  rehearse(tab)
  wait(1s)
  for (width, height) in screen_sizes() {
    tab.resize(width, height)
    expect_whole_and_apart(tab, height, parts_of_game(tab))
  }
}

test "the tips and the wish fit beside the longest rule, on any screen" {
  set_time_limit(4m)
  tab = draft(longest_rule)
  rehearse(tab, has_wishes: true)
  wait(1s)
  for (width, height) in screen_sizes() {
    tab.resize(width, height)
    parts = parts_of_game(tab)
    expect parts.has(wish_part)
    expect_whole_and_apart(tab, height, parts)
  }
}

test "the best score shows in full in the lobby of a phone" {
  tab = open_tab("/")
  tab.resize(360, 640)
  tab.store(:local, "best", "12")
  expect is_inside(tab.bounding_box(css(".best")), tab.bounding_box(css("main")))
}

test "a long announcement isn't cut off on a small phone that's on its side" {
  tab = open_tab("/")
  tab.resize(667, 330)
  tab.click("Be the manager")
  choose_steps(tab, long_rule)
  rehearse(tab)
  wait(1s)
  expect is_inside(tab.bounding_box(css(".announcement")), tab.bounding_box(css("main")))
}

test "the help opens at its beginning on a phone that's on its side" {
  tab = open_tab("/")
  tab.resize(844, 390)
  tab.click("How to play")
  wait(1s)
  expect tab.bounding_box(css(".help h2")).y >= tab.bounding_box(css(".help")).y
}

fn expect_dialog_in_view(tab: BrowserTab, width: Int, height: Int) {
  wait(500ms)
  dialog = tab.bounding_box(css("dialog"))
  expect is_inside(dialog, BoundingBox { x: 0.0, y: 0.0, width: F64(width), height: F64(height) })
  for part in ["dialog > :first-child", "dialog button:focus"] {
    expect (part, is_inside(tab.bounding_box(css(part)), dialog)) == (part, true)
  }
}

test "every dialog opens with its beginning and its button in view, on any screen" {
  set_time_limit(2m)
  tab = draft(longest_rule)
  rehearse(tab)
  for (width, height) in [(1280, 800), (320, 568), (360, 640), (844, 390), (667, 330), (568, 260)] {
    tab.resize(width, height)
    tab.press("?")
    expect_dialog_in_view(tab, width, height)
    tab.click("Got it")
    tab.click("End the night")
    expect_dialog_in_view(tab, width, height)
    tab.click("Rehearse again")
  }
}

test "the page stands up to being used at random" {
  set_time_limit(2m)
  tab = open_tab("/")
  tab.set_frame_rate(10)
  tab.click(each("Start the night shift", "Be the manager"))
  tab.run_random_steps(40)
}
