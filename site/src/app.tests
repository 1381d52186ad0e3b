import test_tabs { css, open_tab, wait }

with test_tabs

test "the first screen previews a doubling, and then the guests make it" {
  tab = open_tab("/")
  expect tab.count(css(".room.lit")) == 34 and tab.count(css(".guest")) == 0
  expect tab.attribute(css("#path-3 .line"), "d") == "M 120 -34 C 120 268.8 200 179.2 200 482"

  wait(5s)
  expect tab.count(css(".room.lit")) == 0 and tab.count(css(".guest")) == 32

  wait(6s)
  expect tab.texts(css(".room.lit .room-number")) == List.filled_by(17, i => "{2 * i + 2}")
}
