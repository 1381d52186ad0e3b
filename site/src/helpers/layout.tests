// Ways for a page test to check where things are on the screen.
import test_tabs { BoundingBox, BrowserTab, css }

// Every game shows these. One with wishes may also show `wish_part`.
const game_parts: List<Text> = [
  ".announcement", ".tally", ".figures", ".stars", ".buttons", ".timeline", ".pad", ".courtyard",
  ".advice",
]

pub const wish_part = ".wish p"

// Only these parts may overlap, since the first holds the second.
const nestings: List<(Text, Text)> = [
  (".tally", ".figures"), (".tally", ".stars"), (".pad", ".courtyard"),
]

pub fn parts_of_game(tab: BrowserTab) -> List<Text> {
  if tab.count(css(wish_part)) == 0 { game_parts } else { game_parts + [wish_part] }
}

// Each of the parts is wholly on the page, holds its own words, and is clear of the others. The
// page is taller than the window only when the hotel is at its shortest.
pub fn expect_whole_and_apart(tab: BrowserTab, window_height: Int, parts: [Text]) {
  page = tab.bounding_box(css("main"))
  expect page.height == F64(window_height) or hotel_length(tab) == 220.0
  expect not tab.overflows_horizontally(css("html, header, .wish, {parts.join(", ")}"))

  boxes = parts.map(part => tab.bounding_box(css(part)))
  for i, part in parts {
    expect (part, is_inside(boxes[i], page)) == (part, true)
    for j, earlier in parts[..i] {
      if nestings.has((earlier, part)) { continue }
      expect (earlier, part, boxes[j].overlaps(boxes[i])) == (earlier, part, false)
    }
  }
}

pub fn is_inside(inner: BoundingBox, outer: BoundingBox) -> Bool {
  inner.x >= outer.x - 0.5
    and inner.y >= outer.y - 0.5
    and inner.x + inner.width <= outer.x + outer.width + 0.5
    and inner.y + inner.height <= outer.y + outer.height + 0.5
}

pub fn hotel_length(tab: BrowserTab) -> F64 {
  picture = tab.bounding_box(css(".courtyard"))
  max(picture.width, picture.height)
}

// Where a game's picture is on each of several screens, which include the narrowest of each layout.
// On all of them, the wish and the advice have to be below it.
pub fn pictures_on_screens(tab: BrowserTab) -> List<BoundingBox> {
  tab.press("p")
  var pictures = List<BoundingBox>()
  for (width, height) in [
    (320, 568), (390, 800), (540, 320), (568, 260), (768, 1024), (844, 390), (970, 640),
    (1280, 800),
  ] {
    tab.resize(width, height)
    expect_whole_and_apart(tab, height, parts_of_game(tab))
    picture = tab.bounding_box(css(".courtyard"))
    words = tab.bounding_boxes(css("{wish_part}, .advice"))
    expect words.all(box => picture.y + picture.height <= box.y + 0.5)
    pictures.push(picture)
  }

  tab.press("p")
  pictures
}
