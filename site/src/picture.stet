// How much of the hotel the picture shows, and which way round.
import ./vector { Vector }
import ./yard

// Half a room shows beyond each end of the stretch.
pub const margin: F64 = yard.room_width / 2.0
pub const length: F64 = yard.stretch_width + 2.0 * margin
pub const breadth: F64 = yard.depth + 2.0 * yard.room_depth

// On a tall screen the picture is turned on end, so that the hotel runs up and away.
pub data Orientation { is_turned: Bool }

pub fn Orientation.view_box(self) -> Text {
  if @is_turned { "0 0 {breadth} {length}" } else { "0 0 {length} {breadth}" }
}

// Puts the start of the stretch's top wall at the origin.
pub fn Orientation.transform(self) -> Text {
  turn = if @is_turned { "translate(0 {length}) rotate(-90) " } else { "" }
  "{turn}translate({margin} {yard.room_depth})"
}

// A direction on the screen, as a direction in the courtyard.
pub fn Orientation.direction(self, on_screen: Vector) -> Vector {
  if @is_turned { Vector { x: -on_screen.y, y: on_screen.x } } else { on_screen }
}

// A pixel of the box that the picture is centered in, as a point that's measured from the start of
// the stretch. The picture is as large as fits in the box.
pub fn Orientation.point(self, pixel: Vector, box: Vector) -> Vector {
  (along, across) = if @is_turned { (box.y, box.x) } else { (box.x, box.y) }
  scale = max(length / along, breadth / across)
  middle = Vector { x: yard.stretch_width, y: yard.depth } / 2.0
  middle + @direction(pixel - box / 2.0) * scale
}
