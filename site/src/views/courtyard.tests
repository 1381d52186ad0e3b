// These read back the picture further along the hotel. Each rule is worked out here by hand.
import test_tabs { BrowserTab, css, open_tab, wait }
import ../helpers/drafting { choose_steps, draft }
import ../helpers/layout { pictures_on_screens }
import ../helpers/playing {
  begin_playing, end_early, fetch_newcomer, knock_at, lead_to, wait_for_timer,
}
import ../helpers/reading {
  advice, along, inside, left_edge, path_of, position, score, stars, tips, wish,
}
import ../helpers/seed { page_seed }
import ../patient_porter { Plan }
import ../program { Program }
import ../vector { Vector }

with test_tabs

// The guests who leave, enter or pass the 30 rooms from `first` on, or the two at either edge.
fn movers(first: Int, rule: fn(Int) -> Int) -> List<Int> {
  List.filled_by(300, i => i + 1).filter(from => {
    to = rule(from)
    to != from and max(from, to) >= first - 2 and min(from, to) <= first + 31
  })
}

// These begin a column before `first`, if there is one.
fn drawn_rooms(first: Int) -> List<Int> { List.filled_by(34, i => max(first - 2, 1) + i) }

fn expect_preview(tab: BrowserTab, first: Int, rule: fn(Int) -> Int) {
  expect left_edge(tab) == F64((first - 1) * 40)
  expect tab.texts(css(".room.lit .room-number")) == drawn_rooms(first).map(room => "{room}")
  for room in drawn_rooms(first) { expect position(tab, "#room-{room}") == inside(room, 0.0) }

  guests = movers(first, rule)
  expect tab.count(css(".path")) == guests.size and tab.count(css(".arrow")) == guests.size
  expect tab.count(css(".guest")) == 0
  for from in guests {
    path = path_of(tab, from)

    // A journey of more than 45 columns starts and ends nearer to the doors.
    columns = ((rule(from) - 1) / 2 - (from - 1) / 2).abs()
    depth = if columns <= 45 { 34.0 } else { 34.0 * 45.0 / F64(columns) }
    ends = [inside(from, depth), inside(rule(from), depth)].map(end => Vector {
      ..end,
      y: end.y.round_to(1),
    })

    expect (from, [path[0], path[3]]) == (from, ends)
    expect yard.mat_at(position(tab, "#path-{from} .arrow")) == rule(from)
  }
}

test "the desk previews every path on each further stretch" {
  first = each(11, 21, 31)
  tab = draft([:halve_fours, :add(3)], first_room: first)
  expect_preview(tab, first, n => 3 + if n % 4 == 0 { n / 2 } else { 2 * n + 1 })

  // Now some guests only pass by, with both of their rooms out of sight.
  choose_steps(tab, [:triple, :triple])
  expect_preview(tab, first, n => 9 * n)
}

test "a guest who's going a long way still comes out of their own door" {
  tab = draft([:triple, :double, :triple])

  // The wall hides the start of the path from room 29 to room 522.
  path = path_of(tab, 29)
  points = List.filled_by(1000, i => along(path, F64(i) / 1000.0))
  first_seen = points.first_where(point => point.y > 0.0) else panic("it never comes out")
  expect first_seen.x.is_near(inside(29, 0.0).x, 17.0)
}

test "the arrowhead of a guest from a long way off is still on their new room's mat" {
  tab = draft([:halve_fours, :halve_fours, :add(1)], first_room: 31)
  expect yard.mat_at(position(tab, "#path-224 .arrow")) == 224 / 2 / 2 + 1
}

test "a mat is drawn where a cart has to stop" {
  tab = open_tab("/")
  mat = css("#room-8 .mat")
  expect ["x", "width", "height"].map(name => tab.attribute(mat, name) else "")
    == ["-24", "48", "44"]
  expect tab.attribute(css("#room-7 > g:first-child"), "transform") == "scale(1 1)"
  expect tab.attribute(css("#room-8 > g:first-child"), "transform") == "scale(1 -1)"
}

test "the bags follow their guest along the same path" {
  tab = draft([:make_way(32, 4)])
  tab.set_frame_rate(50)
  path = path_of(tab, 32)

  // The only guest in sight is now halfway, and each bag is a fourteenth of the way behind the
  // last.
  wait(6140ms)
  expect tab.count(css(".bag")) == 5
  for place in 1..=5 {
    bag = position(tab, ".bag:nth-last-child({place + 1})")
    expect bag.distance_to(along(path, 0.5 - F64(place) / 14.0)) < 2.0
  }
}

// Whom the first newcomers name in the night that the page plays, from its fourth announcement on.
const friends: List<Int> = [10, 12, 3, 10, 13, 12, 8, 13, 32, 7, 15, 13]

fn expect_wish(tab: BrowserTab, number: Int) {
  expect wish(tab) == match number {
    ..=3 => ""
    4..=12 => "By my friend from room {friends[number - 4]}, please."
    else => "Only by my friend from room {friends[number - 4]}."
  }

  expect (tab.count(css(".friend, .wished")) > 0) == (number == 4)
}

// Fetches the newcomer for one of that night's announcements, and waits until the guests are well
// out.
fn fetch_and_wait(tab: BrowserTab, number: Int) -> Plan {
  plan = Plan(Program.night(page_seed).announcement(number))
  fetch_newcomer(tab)
  lead_to(tab, plan.waiting_place)
  wait(7s)
  wait_for_timer(tab, "Doors close in 6")
  expect_wish(tab, number)
  plan
}

// Houses the newcomer, and returns when the doors have just closed.
fn dash(tab: BrowserTab, plan: Plan) {
  wait(4s)
  wait_for_timer(tab, "Doors close in 1")
  lead_to(tab, yard.mat_middle(plan.room))
  wait_for_timer(tab, "Doors closed")
}

// Every guest is the same share of the way along the path that was previewed for them.
fn expect_on_paths(tab: BrowserTab, guests: [Int], paths: [List<Vector>]) {
  places = guests.map(from => position(tab, "#guest-{from}"))
  shares = List.filled_by(2000, i => F64(i) / 2000.0)
  share = shares.min_by(it => along(paths[0], it).distance_to(places[0])) else panic("no shares")
  expect 0.3 < share < 0.8 and tab.count(css(".guest")) == guests.size
  for i, place in places { expect along(paths[i], share).distance_to(place) < 2.0 }
}

// Plays an announcement to which the view glides, from just after the last one's doors closed.
fn expect_glide(tab: BrowserTab, number: Int, first: Int, rule: fn(Int) -> Int) {
  (start, end) = (left_edge(tab), F64((first - 1) * 40))
  wait(2800ms)
  expect min(start, end) < left_edge(tab) < max(start, end)
  wait(1s)
  expect_preview(tab, first, rule)

  // The stretch is in the middle of the screen, with half a room to spare at each end.
  picture = tab.bounding_box(css(".courtyard"))
  for (room, middle) in [(first, 80.0), (first + 29, 1200.0)] {
    mat = tab.bounding_box(css("#room-{room} .mat"))
    expect ((mat.x + mat.width / 2.0 - picture.x) * 1280.0 / picture.width).is_near(middle, 2.0)
  }

  expect 13.0 <= position(tab, ".porter").x - end <= 1187.0

  guests = movers(first, rule)
  paths = guests.map(from => path_of(tab, from))
  plan = fetch_and_wait(tab, number)
  expect_on_paths(tab, guests, paths)

  dash(tab, plan)
  taken = List.filled_by(300, i => rule(i + 1))
  spare = drawn_rooms(first).filter(it => it != plan.room and not taken.has(it))
  expect not taken.has(plan.room) and tab.texts(css(".housed .room-number")) == ["{plan.room}"]
  expect tab.texts(css(".coach-party .room-number")) == spare.map(room => "{room}")
  expect tab.count(css(".room.lit")) == 34
}

test "after the view has glided on or back, the rooms, paths and vacancies are the new rule's" {
  set_time_limit(8m)
  tab = begin_playing()
  for number in 1..=15 {
    match number {
      9 => expect_glide(tab, number, 11, n => 2 * n - 1)
      11 => expect_glide(tab, number, 21, n => if n % 2 == 1 { 2 * (n + 1) } else { n + 1 })
      13 => expect_glide(tab, number, 1, n => 2 * if n >= 10 { n + 3 } else { n })
      14 => expect_glide(tab, number, 21, n => 2 * (n + 5 - 2 * ((n - 1) % 6)))
      15 => expect_glide(tab, number, 11, n => {
        halved = if n % 4 == 0 { n / 2 } else { 2 * n + 1 }
        if halved >= 18 { halved + 7 } else { halved }
      })
      else => {
        wait(2400ms)
        dash(tab, fetch_and_wait(tab, number))
      }
    }

    expect (score(tab), stars(tab)) == ("{number}", "5 of 5 stars")
    expect tips(tab) == max(number - 3, 0).with_noun("tip")
    if number == 11 {
      expect tab.texts(css(".steps b")) == ["Move up 1 room", "then evens double, odds stay"]
    }
  }
}

// Plays until the fourth announcement is about to be made.
fn play_three_announcements(tab: BrowserTab) {
  for number in 1..=3 {
    wait(2400ms)
    dash(tab, fetch_and_wait(tab, number))
  }
}

test "the first wish is picked out, and explained when it's missed" {
  set_time_limit(4m)
  tab = begin_playing()
  play_three_announcements(tab)
  wait(2400ms)
  expect tab.count(css(".friend")) == 1 and tab.count(css("#path-10.friend")) == 1
  expect tab.texts(css(".wished .room-number")) == ["28", "29"]

  plan = fetch_and_wait(tab, 4)
  expect advice(tab).starts_with("The gold doormats earn a tip.")
  dash(tab, Plan { ..plan, room: 26 })
  expect (score(tab), tips(tab), stars(tab)) == ("4", "0 tips", "5 of 5 stars")

  // The doors have just closed on the next newcomer, who was never fetched and so keeps quiet.
  expect advice(tab) == "No tip. Their friend went 10 → 30. Rooms 28, 29 would have done."
  expect wish(tab) == "" and tab.count(css(".friend, .wished")) == 0

  end_early(tab)
  expect tab.texts(css(".report .rooms"))[3] == "room 26" and tab.is_visible("0 tips earned")
}

test "the picture doesn't jump as a wish comes, is missed or goes, on any screen" {
  set_time_limit(6m)
  tab = begin_playing()
  expect wish(tab) == ""
  before = pictures_on_screens(tab)
  play_three_announcements(tab)
  wait(2400ms)
  plan = fetch_and_wait(tab, 4)
  expect pictures_on_screens(tab) == before

  // The next newcomer is aboard as the doors close, so there are two explanations to fit in.
  lead_to(tab, plan.waiting_place)
  wait_for_timer(tab, "Doors close in 3")
  knock_at(tab, 26)
  fetch_newcomer(tab)
  wait_for_timer(tab, "Doors closed")
  expect advice(tab).starts_with("No tip.") and wish(tab).starts_with("My friend went ")
  expect pictures_on_screens(tab) == before
}
