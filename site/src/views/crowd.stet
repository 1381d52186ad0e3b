// The guests' paths, and the guests who sail along them.
import ../arc { Arc }
import ../stretch { Journey }
import ../traffic { Traveler, guest_radius }
import ./marks { coordinates, hue, placed, pointing }

// The band is as wide as a guest, so the paving between the bands is what nobody will cross.
pub view Path(journey: Journey, has_arrow: Bool, is_friend: Bool) {
  live arc = Arc(journey)
  live curve = "M {coordinates(@arc.start)} C {coordinates(@arc.pull_out)}"
    + " {coordinates(@arc.pull_in)} {coordinates(@arc.end)}"
  live at_mat = @arc.progress_at_mat()

  <g
    id="path-{journey.from}"
    class="path"
    class.friend={is_friend}
    style.color="hsl({hue(journey.from)} 90% 68%)"
  >
    <path class="band" d={@curve} stroke-width={guest_radius * 2.0}/>
    <path class="line" class.previewed={has_arrow} d={@curve} pathLength="1"/>
    if has_arrow {
      <path
        class="arrow"
        d="M 11 0 L -8 9 L -4 0 L -8 -9 Z"
        transform={pointing(@arc.at(@at_mat), @arc.direction_at(@at_mat).degrees())}
      />
    }
  </g>
}

// A guest is an open umbrella, seen from above, with the number of the room that they've left.
pub view Guest(guest: Traveler) {
  live from = guest.journey.from

  <g
    id="guest-{@from}"
    class="guest"
    style.color="hsl({hue(@from)} 90% 68%)"
    transform={placed(guest.position())}
  >
    <use href="#umbrella"/>
    <text class="upright">{@from}</text>
  </g>
}

pub view Bag(bag: Traveler) {
  <use
    class="bag"
    href={if bag.place % 3 == 2 { "#hatbox" } else { "#suitcase" }}
    style.color="hsl({hue(bag.journey.from)} 85% 64%)"
    transform={pointing(bag.position(), bag.direction().degrees())}
  />
}

pub view Sprites() {
  <g id="umbrella">
    <path
      fill="currentColor"
      stroke="#0a1024"
      stroke-linejoin="round"
      d="M 18 0 Q 14 6 12.7 12.7 Q 6 14 0 18 Q -6 14 -12.7 12.7 Q -14 6 -18 0 Q -14 -6 -12.7 -12.7 Q -6 -14 0 -18 Q 6 -14 12.7 -12.7 Q 14 -6 18 0"
    />
    <path
      fill="#ffffff8c"
      d="M 0 0 L 17 0 Q 13.5 5.7 12 12 Z M 0 0 L 0 17 Q -5.7 13.5 -12 12 Z M 0 0 L -17 0 Q -13.5 -5.7 -12 -12 Z M 0 0 L 0 -17 Q 5.7 -13.5 12 -12 Z"
    />
    <circle r="9.5" fill="#fff8ea"/>
  </g>
  <g id="suitcase">
    <rect x="-10" y="-7.5" width="20" height="15" rx="3" fill="currentColor" stroke="#0a1024"/>
    <path d="M -5 -7 v 14 M 5 -7 v 14" stroke="#0a102480" stroke-width="2"/>
  </g>
  <g id="hatbox">
    <circle r="9" fill="currentColor" stroke="#0a1024"/>
    <path d="M -8.5 0 h 17 M 0 -8.5 v 17" stroke="#fff8eacc" stroke-width="2"/>
  </g>
}
