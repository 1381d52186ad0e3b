// The window through which the courtyard is seen. On a tall screen it's turned on end, so that the
// hotel runs up and away.
import ./vector { Vector }
import ./yard

// Half a room shows beyond each end of the stretch.
pub const margin: F64 = yard.room_width / 2.0
pub const length: F64 = yard.stretch_width + 2.0 * margin
pub const breadth: F64 = yard.depth + 2.0 * yard.room_depth

pub data Frame { is_turned: Bool }

pub fn Frame.view_box(self) -> Text {
  if @is_turned { "0 0 {breadth} {length}" } else { "0 0 {length} {breadth}" }
}

// Puts the start of the stretch's top wall at the origin.
pub fn Frame.transform(self) -> Text {
  turn = if @is_turned { "translate(0 {length}) rotate(-90) " } else { "" }
  "{turn}translate({margin} {yard.room_depth})"
}

// A direction on the screen, as a direction in the courtyard.
pub fn Frame.direction(self, on_screen: Vector) -> Vector {
  if @is_turned { Vector { x: -on_screen.y, y: on_screen.x } } else { on_screen }
}

// A point on a picture that's `width` pixels wide, measured from the start of the stretch.
pub fn Frame.point(self, pixel: Vector, width: F64) -> Vector {
  scale = (if @is_turned { breadth } else { length }) / width
  corner = Vector { x: if @is_turned { length - margin } else { -margin }, y: -yard.room_depth }
  corner + @direction(pixel * scale)
}
