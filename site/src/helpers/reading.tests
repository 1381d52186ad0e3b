// Ways for a page test to read back what's said and drawn.
import test_tabs { BrowserTab, css, role }
import ../vector { Vector }

// What a game says.
pub fn advice(tab: BrowserTab) -> Text { tab.texts(css(".advice")).join("") }
pub fn shout(tab: BrowserTab) -> Text { tab.texts(css(".shout")).join("") }
pub fn wish(tab: BrowserTab) -> Text { tab.texts(css(".wish")).join("") }
pub fn timer(tab: BrowserTab) -> Text { tab.texts(role(:timer)).join("") }
pub fn score(tab: BrowserTab) -> Text { tab.texts(css(".score")).join("") }
pub fn tips(tab: BrowserTab) -> Text { tab.texts(css(".tally .tips")).join("") }
pub fn stars(tab: BrowserTab) -> Text { tab.name_of(css(".stars")) }

// The rooms whose mats are green.
pub fn green_mats(tab: BrowserTab) -> List<Text> { tab.texts(css(".marked-vacant .room-number")) }

// What the desk says.
pub fn vacancies(tab: BrowserTab) -> Text { tab.texts(css(".vacancies")).join("") }
pub fn answer(tab: BrowserTab) -> Text { tab.texts(css(".answer")).join("") }
pub fn warning_shown(tab: BrowserTab) -> Text { tab.texts(css(".alert.warning")).join("") }
pub fn objection(tab: BrowserTab) -> Text { tab.texts(css("#objection")).join("") }

// Its two warnings.
pub const no_place = "No waiting place was found, so newcomers climb straight aboard."
pub const far_away = "Newcomers wait far from any vacancy. You may have to dodge."

// Where something is drawn in the courtyard. Its transform begins "translate(X Y)".
pub fn position(tab: BrowserTab, selector: Str) -> Vector {
  transform = tab.attribute(css(selector), "transform") else panic("{selector} has no transform")
  (pair, _) = transform.replace("translate(", "").cut(')')
  [x, y] = pair.split(' ').list().filter_map(word => word.to_float()) else panic("{transform}")
  Vector { x, y }
}

// How far along the courtyard the picture begins.
pub fn left_edge(tab: BrowserTab) -> F64 { -position(tab, ".courtyard > g > g").x }

// Where the middle of the cart is on the screen.
pub fn cart_on_screen(tab: BrowserTab) -> Vector {
  ring = tab.bounding_box(css(".porter .ring"))
  Vector { x: ring.x + ring.width / 2.0, y: ring.y + ring.height / 2.0 }
}

// The four points of a guest's path, which is drawn as "M x y C x y x y x y".
pub fn path_of(tab: BrowserTab, from: Int) -> List<Vector> {
  curve = tab.attribute(css("#path-{from} .line"), "d") else panic("room {from} has no path")
  numbers = curve.split(' ').list().filter_map(word => word.to_float())
  List.filled_by(4, i => Vector { x: numbers[2 * i], y: numbers[2 * i + 1] })
}

// The point that's `share` of the way along a path, by De Casteljau's construction.
pub fn along(points: [Vector], share: F64) -> Vector {
  if points.size == 1 { return points[0] }
  along(
    List.filled_by(points.size - 1, i => points[i] + (points[i + 1] - points[i]) * share),
    share,
  )
}

// The point that's `depth` inside a room's door, worked out apart from yard.stet.
pub fn inside(room: Int, depth: F64) -> Vector {
  Vector { x: F64((room - 1) / 2 * 80 + 40), y: if room % 2 == 1 { -depth } else { 448.0 + depth } }
}
