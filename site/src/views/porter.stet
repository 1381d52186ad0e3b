// The porter, the cart and the newcomer, seen from above.
import ../cart { Cart }
import ../knock { Knock, knock_time }
import ../vector { Vector }
import ./marks { placed }

// The ring is green wherever nobody will cross, and fills up during a knock.
pub view Porter(trolley: Cart, has_newcomer: Bool, is_clear: Bool, is_dazed: Bool, knock: Knock?) {
  <g
    class="porter"
    class.clear={is_clear}
    class.dazed={is_dazed}
    transform={placed(trolley.position)}
  >
    <circle class="ring" r="27"/>
    if knock is some(knocking) {
      <circle
        class="knock"
        r="27"
        pathLength={knock_time}
        stroke-dasharray="{knocking.time} {knock_time}"
      />
    }
    <g transform="rotate({trolley.degrees.round()})">
      <path class="wheels" d="M -6 -12 h 5 M 9 -12 h 5 M -6 12 h 5 M 9 12 h 5"/>
      <rect class="deck" x="-9" y="-10.5" width="26" height="21" rx="5"/>
      <path class="arms" d="M -9 -8 L -17 -8 Q -22 0 -17 8 L -9 8"/>
      <circle class="cap" cx="-18" r="6.5"/>
      <circle class="button" cx="-18" r="2"/>
      if has_newcomer {
        <g
          class="passenger"
          transform="translate(4 0) rotate({-trolley.degrees.round()}) scale(0.85)"
        >
          <Face/>
        </g>
      }
    </g>
  </g>
}

pub view WaitingNewcomer(at: Vector) {
  <g class="newcomer" transform={placed(at)}>
    <circle class="beacon" r="22"/>
    <Face/>
  </g>
}

view Face() {
  <g class="upright">
    <path class="coat" d="M -13 14 Q -13 3 0 3 Q 13 3 13 14 Z"/>
    <circle class="head" cy="-2" r="9"/>
    <path class="hat" d="M -12 -6 H 12 V -8.5 H 8 Q 8 -17 0 -17 Q -8 -17 -8 -8.5 H -12 Z"/>
    <path class="smile" d="M -3.5 -2.5 v 0.1 M 3.5 -2.5 v 0.1 M -3 2 q 3 2.6 6 0"/>
  </g>
}
