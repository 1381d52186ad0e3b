// The rooms, seen from above with the roof off. Each is drawn with its door at the origin and the
// courtyard below, and those along the bottom wall are then flipped.
import ../occupancy { Occupant }
import ../step { Room }
import ../vector { Vector }
import ../yard
import ./marks { hue, placed }

pub view HotelRoom(
  room: Room,
  occupant: Occupant,
  is_marked_vacant: Bool,
  is_wished: Bool,
  has_sign: Bool,
  is_turned: Bool,
) {
  live flip = if yard.is_odd(room) { 1 } else { -1 }

  // The number is on the wall behind the room. With the hotel on end, that has to hold the number's
  // width and not its height, so the room is shallower and its furniture smaller.
  live size = if is_turned { 0.75 } else { 1.0 }
  live back = -66.0 * @size

  <g
    id="room-{room}"
    class="room"
    class.lit={occupant != :nobody}
    class.housed={occupant == :newcomer}
    class.coach-party={occupant == :coach_party}
    class.marked-vacant={is_marked_vacant}
    class.wished={is_wished}
    transform={placed(yard.door(room))}
  >
    <g transform="scale(1 {@flip})">
      <rect class="floor" x="-37" y={@back} width="74" height={-5.0 - @back} rx="3"/>
      <rect
        class="light"
        x="-37"
        y={@back}
        width="74"
        height={-5.0 - @back}
        rx="3"
        fill="url(#lamplight)"
      />
      <rect class="doorway" x={-yard.door_width / 2.0} y="-6" width={yard.door_width} height="6"/>
      <rect
        class="mat"
        x={-yard.mat_width / 2.0}
        width={yard.mat_width}
        height={yard.mat_depth}
        rx="4"
      />
      <g transform="scale({@size})">
        <circle class="lamp" cx="-27" cy="-56" r="5"/>
        <rect class="bed" x="-16" y="-64" width="32" height="46" rx="4"/>
        <rect class="pillow" x="-12" y="-62" width="24" height="12" rx="5"/>
        match occupant {
          :guest(from) => <g style.color="hsl({hue(from)} 75% 62%)"><Sleeper/></g>
          :newcomer | :coach_party => <Sleeper/>
          :nobody => {}
        }
      </g>
      if has_sign { <DoNotDisturb/> }
    </g>
    <g transform={placed(Vector { y: F64(@flip) * (@back - yard.room_depth) / 2.0 })}>
      <text class="room-number upright">{room}</text>
    </g>
  </g>
}

// The door is shut, and the sign hangs from its handle. It has no words, which would be too small.
view DoNotDisturb() {
  <g class="do-not-disturb">
    <rect class="door" x={-yard.door_width / 2.0} y="-6" width={yard.door_width} height="6"/>
    <rect class="tag" x="-12" y="-9" width="24" height="38" rx="7"/>
    <circle class="handle" cy="-2" r="3.5"/>
    <g transform="translate(0 16)">
      <circle class="no-entry" r="9"/>
      <rect class="bar upright" x="-6" y="-2" width="12" height="4"/>
    </g>
  </g>
}

view Sleeper() {
  <g class="sleeper">
    <circle class="face" cy="-52" r="8"/>
    <path class="eyes" d="M -5 -53 q 1.7 2 3.4 0 M 1.6 -53 q 1.7 2 3.4 0"/>
    <rect class="blanket" x="-17" y="-46" width="34" height="29" rx="4"/>
    <rect class="sheet" x="-17" y="-46" width="34" height="5" rx="2"/>
  </g>
}
