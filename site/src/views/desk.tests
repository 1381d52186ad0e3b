import test_tabs { BrowserTab, css, open_tab, wait }

with test_tabs

fn open_desk() -> BrowserTab {
  tab = open_tab("/")
  tab.set_frame_rate(10)
  tab.click("Be the manager")
  tab
}

fn vacancies(tab: BrowserTab) -> Text { tab.texts(css(".vacancies")).join("") }

test "the vacancies and the green doormats follow the steps as they're changed" {
  tab = open_desk()
  tab.type("Step 1", "Triple")
  tab.type("Step 2", "Make way")
  tab.type("Step 2 from", "20")
  tab.type("Step 2 by", "2")
  expect tab.texts(css(".formula")) == ["n → 3n", "n → n + 2 if n ≥ 20"]
  expect vacancies(tab)
    == "Vacant from 1 to 30: 1, 2, 4, 5, 7, 8, 10, 11, 13, 14, 16, 17, 19, 20, 21, 22, 24, 25, 27, 28, 30"

  tab.click("Remove step 1")
  expect vacancies(tab) == "Vacant from 1 to 30: 20, 21"
  expect tab.texts(css(".signed .room-number")) == ["20", "21"]
  expect tab.value("Step 1 from") == "20"

  tab.type("Rooms to watch", "Rooms 21 to 50")
  expect vacancies(tab) == "Vacant from 21 to 50: 21"
}

test "an announcement has from one to three steps" {
  tab = open_desk()
  tab.click("Add a step")
  expect tab.count(css(".formula")) == 3 and not tab.is_visible("Add a step")
  tab.click("Remove step 3")
  tab.click("Remove step 2")
  expect tab.is_visible("Add a step") and not tab.is_visible("Remove step 1")
  expect vacancies(tab) == "No room from 1 to 30 is left vacant."
}

test "a change in the middle of a move is previewed before anyone moves again" {
  tab = open_desk()
  wait(4s)
  expect tab.count(css(".guest")) > 0
  tab.type("Step 2", "Triple")
  wait(2s)
  expect tab.count(css(".guest")) == 0 and tab.count(css(".arrow")) > 0
}

test "the desk answers for a room far off the screen, under the rule as it now stands" {
  tab = open_desk()
  tab.click("Remove step 1")
  tab.type("Ask about a room", "1,000,001")
  expect tab.texts(css(".answer"))
    == ["Room 1,000,001 will be vacant. Its own guest goes to 2,000,002."]
  tab.type("Step 1", "Double, take away 1")
  expect tab.texts(css(".answer"))
    == ["Room 1,000,001 gets the guest from 500,001. Its own guest goes to 2,000,001."]
}

test "the page's arithmetic is exact beyond what a float can hold" {
  tab = open_desk()
  tab.click("Add a step")
  for name in ["Step 1", "Step 2", "Step 3"] { tab.type(name, "Triple") }
  tab.type("Ask about a room", "999999999999999")
  expect tab.has_text(css(".answer"), "Its own guest goes to 26,999,999,999,999,973.")
}
