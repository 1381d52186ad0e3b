// Ways for a page test to use the manager's desk.
import test_tabs { BrowserTab, css, open_tab }
import ./playing { end_early }
import ./reading { wish }

pub const wishes_checkbox = "Newcomers insist on friends"

pub fn open_desk() -> BrowserTab {
  tab = open_tab("/")
  tab.set_frame_rate(10)
  tab.click("Be the manager")
  tab
}

pub fn answer_to(tab: BrowserTab, typed: Str) -> Text {
  tab.type("Ask about a room", typed)
  tab.texts(css(".answer")).join("")
}

// Rehearses until the first newcomer names the friend from this room.
pub fn rehearse_for(tab: BrowserTab, friend: Int) {
  tab.click(wishes_checkbox)
  tab.click("Rehearse it")
  for _ in 0..30 {
    if wish(tab) == "Only by my friend from room {friend}." { return }
    end_early(tab)
    tab.click("Rehearse again")
  }

  panic("nobody names the friend from room {friend}")
}
