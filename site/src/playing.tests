// What the page tests share: ways to play the game as a person would, by looking at the picture.
import test_tabs { BoundingBox, BrowserTab, becomes_true, css, open_tab, role, wait }
import ./vector { Vector }
import ./yard

pub fn begin_playing() -> BrowserTab {
  tab = open_tab("/")
  tab.set_frame_rate(10)
  tab.click("Start the night shift")
  tab
}

// Where something is drawn in the courtyard. Its transform begins "translate(X Y)".
pub fn position(tab: BrowserTab, selector: Str) -> Vector {
  transform = tab.attribute(css(selector), "transform") else panic("{selector} has no transform")
  (inside, _) = transform.replace("translate(", "").cut(')')
  [x, y] = inside.split(' ').list().filter_map(word => word.to_float()) else panic("{transform}")
  Vector { x, y }
}

// How far along the courtyard the picture begins.
pub fn left_edge(tab: BrowserTab) -> F64 { -position(tab, ".courtyard > g > g").x }

pub fn hotel_length(tab: BrowserTab) -> F64 {
  picture = tab.bounding_box(css(".courtyard"))
  max(picture.width, picture.height)
}

// Where the middle of the cart is on the screen.
pub fn cart_on_screen(tab: BrowserTab) -> Vector {
  ring = tab.bounding_box(css(".porter .ring"))
  Vector { x: ring.x + ring.width / 2.0, y: ring.y + ring.height / 2.0 }
}

// Points at a place in the courtyard.
pub fn lead_to(tab: BrowserTab, place: Vector) {
  tab.point_at(css(".courtyard"), place.x - left_edge(tab) + 40.0, place.y + 96.0)
}

pub fn hold_key(tab: BrowserTab, key: Str, time: Duration) {
  tab.key_down(key)
  wait(time)
  tab.key_up(key)
}

pub fn fetch_newcomer(tab: BrowserTab) {
  lead_to(tab, position(tab, ".newcomer"))
  expect becomes_true(4s, () => tab.count(css(".passenger")) == 1)
}

pub fn advice(tab: BrowserTab) -> Text { tab.texts(css(".advice")).join("") }
pub fn wish(tab: BrowserTab) -> Text { tab.texts(css(".wish")).join("") }
pub fn timer(tab: BrowserTab) -> Text { tab.texts(role(:timer)).join("") }
pub fn score(tab: BrowserTab) -> Text { tab.texts(css(".score")).join("") }
pub fn tips(tab: BrowserTab) -> Text { tab.texts(css(".tally .tips")).join("") }
pub fn stars(tab: BrowserTab) -> Text { tab.name_of(css(".stars")) }

// Each look is a trip to the browser, so this takes one only every few frames.
pub fn wait_for_timer(tab: BrowserTab, words: Str) {
  for _ in 0..100 {
    if timer(tab) == words { return }
    wait(200ms)
  }

  expect timer(tab) == words
}

// Beside room 1's mat, where nobody crosses when everyone moves up one room or doubles.
pub const corner = Vector { x: 82.0, y: 20.0 }

// Starts a night, and waits in the corner with the newcomer until the first doors are open.
pub fn ready_to_knock() -> BrowserTab {
  tab = begin_playing()
  fetch_newcomer(tab)
  lead_to(tab, corner)
  wait_for_timer(tab, "Doors close in 8")
  tab
}

pub fn knock_at(tab: BrowserTab, room: Int) {
  lead_to(tab, yard.out_from(room, 20.0))
  wait(1500ms)
}

// Where the picture is on each of several screens, which include the narrowest of each layout. On
// all of them, the wish and the advice have to be whole, apart, and below the picture. The page
// may be taller than the screen only when the hotel is at its shortest.
pub fn pictures_on_screens(tab: BrowserTab) -> List<BoundingBox> {
  tab.press("p")
  var pictures = List<BoundingBox>()
  for (width, height) in [
    (320, 568), (390, 800), (540, 320), (568, 260), (768, 1024), (844, 390), (970, 640),
    (1280, 800),
  ] {
    tab.resize(width, height)
    picture = tab.bounding_box(css(".courtyard"))
    words = tab.bounding_boxes(css(".wish p, .advice"))
    page = tab.bounding_box(css("main"))
    expect page.height == F64(height) or hotel_length(tab) == 220.0
    for box in words {
      expect picture.y + picture.height <= box.y + 0.5
      expect box.y + box.height <= page.y + page.height + 0.5
    }

    expect words.size == 1 or not words[0].overlaps(words[1])
    expect not tab.overflows_horizontally(css("html, header, .tally, .wish, .advice"))
    expect not tab.bounding_box(css(".stars")).overlaps(tab.bounding_box(css(".buttons")))
    pictures.push(picture)
  }

  tab.press("p")
  pictures
}
