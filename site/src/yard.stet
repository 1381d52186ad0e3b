// Where things are in the courtyard. It starts at x = 0 and never ends. The odd rooms' wall is at
// y = 0, and the even rooms' wall is at y = depth.
import ./step { Room }
import ./stretch { Stretch, column_count }
import ./vector { Vector }

pub const depth = 448.0
pub const room_width = 80.0
pub const room_depth = 96.0
pub const stretch_width: F64 = F64(column_count) * room_width

pub const door_width = 34.0
pub const mat_width = 48.0
pub const mat_depth = 44.0

pub fn is_odd(room: Room) -> Bool { room % 2 == 1 }

pub fn door(room: Room) -> Vector {
  Vector { x: (F64((room - 1) / 2) + 0.5) * room_width, y: if is_odd(room) { 0.0 } else { depth } }
}

// The point that's `distance` out from a room's door. A negative distance is inside the room.
pub fn out_from(room: Room, distance: F64) -> Vector {
  door(room) + Vector { y: if is_odd(room) { distance } else { -distance } }
}

pub fn mat_middle(room: Room) -> Vector { out_from(room, mat_depth / 2.0) }

pub fn left_edge(stretch: Stretch) -> F64 { F64(stretch.first_column) * room_width }

// The room whose doormat is under `point`.
pub fn mat_at(point: Vector) -> Room? {
  column = try (point.x / room_width).floor().to_int(0, 1_000_000)
  room = column * 2 + if point.y < depth / 2.0 { 1 } else { 2 }
  offset = point - door(room)
  if offset.x.abs() <= mat_width / 2.0 and offset.y.abs() <= mat_depth { room } else { none }
}
