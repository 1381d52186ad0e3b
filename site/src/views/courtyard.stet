// The picture of the hotel during an announcement. The porter is drawn as its children.
import ../picture { Orientation }
import ../occupancy { occupant }
import ../step { Room }
import ../traffic { Traffic }
import ../wish { Wish }
import ../yard
import ./crowd { Bag, Guest, Path, Sprites }
import ./rooms { HotelRoom }

pub view Courtyard(
  traffic: Traffic,
  clock: Int,
  left: F64,
  orientation: Orientation,
  housed: List<Room> = [],
  marks_vacancies: Bool = false,
  marked_wish: Wish? = none,
  children: view(),
  ...svg,
) {
  live announcement = traffic.announcement
  live is_preview = @announcement.timetable.phase(clock) == :preview
  live first_column = ((left - picture.margin) / yard.room_width).floor().to_int_clamped(0, 1000)
  live vacancies = @announcement.stretch.vacancies(@announcement.rule)
  live travelers = traffic.travelers(clock)

  <svg
    class="courtyard"
    class.turned={orientation.is_turned}
    viewBox={orientation.view_box()}
    role="img"
    ...
  >
    <defs><Sprites/><Textures/></defs>
    <g transform={orientation.transform()}>
      <g transform="translate({-left} 0)">
        <Ground from={F64(@first_column) * yard.room_width}/>
        <g key={@announcement}>
          for journey in traffic.journeys {
            <Path
              journey={journey}
              has_arrow={@is_preview}
              is_friend={marked_wish?.friend == journey}
            />
          }
        </g>
        <Walls from={F64(@first_column) * yard.room_width}/>
        <g>
          for room in @first_column * 2 + 1..=@first_column * 2 + 34 {
            <HotelRoom
              room={room}
              occupant={occupant(@announcement, clock, housed, room)}
              is_marked_vacant={marks_vacancies and @vacancies.has(room) and not housed.has(room)}
              is_wished={marked_wish is some(wish) and wish.rooms.has(room)}
              has_sign={@announcement.rule.sign == room}
              is_turned={orientation.is_turned}
            />
          }
        </g>
        for traveler in @travelers key (traveler.journey.from, traveler.place) {
          if traveler.place == 0 { <Guest guest={traveler}/> } else { <Bag bag={traveler}/> }
        }
        children()
      </g>
      <Mist/>
    </g>
  </svg>
}

const built_length: F64 = picture.length + yard.room_width

view Ground(from: F64) {
  <rect x={from} width={built_length} height={yard.depth} fill="url(#paving)"/>
}

view Walls(from: F64) {
  for i, top in [-yard.room_depth, yard.depth] key i {
    <rect class="wall" x={from} y={top} width={built_length} height={yard.room_depth}/>
  }
  <path class="cornice" d="M {from + built_length} 0 H 0 V {yard.depth} H {from + built_length}"/>
}

view Textures() {
  <pattern id="paving" width="80" height="64" patternUnits="userSpaceOnUse">
    <rect width="80" height="64" fill="#101938"/>
    <path d="M 40 0 L 80 32 L 40 64 L 0 32 Z" fill="#131e42"/>
  </pattern>
  <radialGradient id="lamplight" cx="0.15" cy="0.15" r="1.1">
    <stop offset="0" stop-color="#ffd98a" stop-opacity="0.95"/>
    <stop offset="1" stop-color="#ffb35c" stop-opacity="0.05"/>
  </radialGradient>
  <linearGradient id="mist">
    <stop offset="0" stop-color="#0a1024" stop-opacity="0"/>
    <stop offset="1" stop-color="#0a1024"/>
  </linearGradient>
}

// The hotel fades into the night at each end of the picture.
view Mist() {
  for edge in ["translate({yard.stretch_width} 0)", "scale(-1 1)"] {
    <rect
      transform={edge}
      y={-yard.room_depth}
      width={picture.margin + 1.0}
      height={picture.breadth}
      fill="url(#mist)"
    />
  }
}
