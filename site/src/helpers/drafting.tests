// Ways for a page test to use the manager's desk.
import test_tabs { BrowserTab, css, open_tab }
import ../step { Step }
import ./playing { end_early }
import ./reading { answer, wish }

pub const wishes_checkbox = "Newcomers insist on friends"

// The rule that takes the most words to announce.
pub const longest_rule: List<Step> = [:halve_fours, :halve_fours, :halve_fours]

pub fn open_desk() -> BrowserTab {
  tab = open_tab("/")
  tab.set_frame_rate(10)
  tab.click("Be the manager")
  tab
}

// Opens the desk with these steps, the 30 rooms from `first_room` on, and `sign` in its field.
pub fn draft(steps: [Step], first_room: Int = 1, sign: Str = "") -> BrowserTab {
  tab = open_desk()
  choose_steps(tab, steps)
  if first_room != 1 { watch_from(tab, first_room) }
  if sign != "" { tab.type("Do not disturb", sign) }
  tab
}

// Replaces the steps at a desk that's open.
pub fn choose_steps(tab: BrowserTab, steps: [Step]) {
  drafted = tab.count(css(".formula"))
  for _ in drafted..steps.size { tab.click("Add a step") }
  for i in reverse steps.size..drafted { tab.click("Remove step {i + 1}") }
  for i, step in steps {
    name = "Step {i + 1}"
    tab.type(name, menu_entry(step))
    match step {
      :add(distance) => tab.type("{name} by", "{distance}")
      :make_way(first, distance) => {
        tab.type("{name} from", "{first}")
        tab.type("{name} by", "{distance}")
      }
      :reverse_blocks(size) => tab.type("{name} of", "{size}")
      else => {}
    }
  }
}

table menu_entry(step: Step) -> Str {
  :add(_)            => "Move up"
  :make_way(_, _)    => "Make way"
  :double            => "Double"
  :double_less_one   => "Double, take away 1"
  :triple            => "Triple"
  :double_evens      => "Evens double"
  :reverse_blocks(_) => "Reverse blocks"
  :halve_fours       => "Multiples of 4 halve"
}

pub fn watch_from(tab: BrowserTab, first_room: Int) {
  tab.type("Rooms to watch", "Rooms {first_room} to {first_room + 29}")
}

pub fn answer_to(tab: BrowserTab, typed: Str) -> Text {
  tab.type("Ask about a room", typed)
  answer(tab)
}

// Starts a rehearsal from the desk, whose checkbox isn't ticked yet.
pub fn rehearse(tab: BrowserTab, has_wishes: Bool = false) {
  if has_wishes { tab.click(wishes_checkbox) }
  tab.click("Rehearse it")
}

// Rehearses until the first newcomer names the friend from this room.
pub fn rehearse_for(tab: BrowserTab, friend: Int) {
  rehearse(tab, has_wishes: true)
  for _ in 0..30 {
    if wish(tab) == "Only by my friend from room {friend}." { return }
    end_early(tab)
    tab.click("Rehearse again")
  }

  panic("nobody names the friend from room {friend}")
}
