// Ways for a page test to check where things are on the screen.
import test_tabs { BoundingBox, BrowserTab, css }

pub fn hotel_length(tab: BrowserTab) -> F64 {
  picture = tab.bounding_box(css(".courtyard"))
  max(picture.width, picture.height)
}

// Where the picture is on each of several screens, which include the narrowest of each layout. On
// all of them, the wish and the advice have to be whole, apart, and below the picture. The page
// may be taller than the screen only when the hotel is at its shortest.
pub fn pictures_on_screens(tab: BrowserTab) -> List<BoundingBox> {
  tab.press("p")
  var pictures = List<BoundingBox>()
  for (width, height) in [
    (320, 568), (390, 800), (540, 320), (568, 260), (768, 1024), (844, 390), (970, 640),
    (1280, 800),
  ] {
    tab.resize(width, height)
    picture = tab.bounding_box(css(".courtyard"))
    words = tab.bounding_boxes(css(".wish p, .advice"))
    page = tab.bounding_box(css("main"))
    expect page.height == F64(height) or hotel_length(tab) == 220.0
    for box in words {
      expect picture.y + picture.height <= box.y + 0.5
      expect box.y + box.height <= page.y + page.height + 0.5
    }

    expect words.size == 1 or not words[0].overlaps(words[1])
    expect not tab.overflows_horizontally(css("html, header, .tally, .wish, .advice"))
    expect not tab.bounding_box(css(".stars")).overlaps(tab.bounding_box(css(".buttons")))
    pictures.push(picture)
  }

  tab.press("p")
  pictures
}
