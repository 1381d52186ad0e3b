// Small helpers that the drawings share.
import ../step { Room }
import ../vector { Vector }
import ../yard

pub fn coordinates(point: Vector) -> Text { "{point.x.round_to(1)} {point.y.round_to(1)}" }
pub fn placed(point: Vector) -> Text { "translate({coordinates(point)})" }

pub fn pointing(point: Vector, degrees: F64) -> Text { "{placed(point)} rotate({degrees.round()})" }

// A guest's color, which their path, bags and blanket share. Odd rooms are warm and even rooms are
// cool, which leaves green for newcomers and vacancies.
pub fn hue(room: Room) -> Int {
  shade = (((room - 1) / 2 + 12) % 24 - 12).abs()
  if yard.is_odd(room) { (398 - shade * 6) % 360 } else { 186 + shade * 7 }
}
