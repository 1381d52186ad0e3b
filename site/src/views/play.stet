// The screen on which the game is played.
import ../controls
import ../session
import ../vector { Vector }
import ./courtyard { Courtyard }
import ./porter { Porter, WaitingNewcomer }

pub view Play() {
  <div class="stage"><Scene/></div>
}

view Scene() {
  live round = session.game.round

  <Courtyard
    traffic={@round.traffic}
    clock={@round.clock}
    left={@round.left_edge()}
    window={controls.window}
    housed={@round.register.housed}
    has_signs={session.game.has_signs()}
    aria-label="The courtyard, from room {@round.stretch().first_room()} to room {@round.stretch().last_room()}"
    on.pointerdown={controls.press_pointer(
      event,
      @round.cart.position - Vector { x: @round.left_edge() },
    )}
    on.pointermove={controls.move_pointer(event)}
  >
    if @round.newcomer is :waiting(place) { <WaitingNewcomer at={place}/> }
    <Porter
      trolley={@round.cart}
      has_newcomer={@round.newcomer == :aboard}
      is_clear={@round.is_cart_clear()}
      is_dazed={@round.is_dazed()}
      knock={@round.knock}
    />
  </Courtyard>
}
