// The screen on which the game is played.
import ../commentary
import ../controls
import ../session
import ../vector { Vector }
import ../yard
import ./banner { Banner }
import ./courtyard { Courtyard }
import ./marks { placed }
import ./porter { Porter, WaitingNewcomer }

pub view Play() {
  <Banner></Banner>
  <div class="stage"><Scene/></div>
  <footer class="advice" role="status">
    if session.callout is some(callout) {
      <span class={callout.remark.tone.name}>{callout.remark.text}</span>
    } else {
      {commentary.advice(session.game.round, session.game.has_signs())}
    }
  </footer>
}

view Scene() {
  live round = session.game.round

  <Courtyard
    traffic={@round.traffic}
    clock={@round.clock}
    left={@round.left_edge()}
    window={controls.window}
    housed={@round.register.housed}
    has_signs={session.game.has_signs()}
    aria-label="The courtyard, from room {@round.stretch().first_room()} to room {@round.stretch().last_room()}"
    on.pointerdown={controls.press_pointer(
      event,
      @round.cart.position - Vector { x: @round.left_edge() },
    )}
    on.pointermove={controls.move_pointer(event)}
  >
    if @round.newcomer is :waiting(place) { <WaitingNewcomer at={place}/> }
    <Porter
      trolley={@round.cart}
      has_newcomer={@round.newcomer == :aboard}
      is_clear={@round.is_cart_clear()}
      is_dazed={@round.is_dazed()}
      knock={@round.knock}
    />
    if session.callout is some(callout) { <Shout key={callout.clock} callout={callout}/> }
  </Courtyard>
}

// It's drawn on the courtyard's side of the cart, so that it hides no room.
view Shout(callout: session.Callout) {
  live inward = Vector { y: if callout.at.y < yard.depth / 2.0 { 66.0 } else { -66.0 } }

  <g transform={placed(callout.at + @inward)}>
    <text class="shout upright {callout.remark.tone.name}">{callout.remark.shout}</text>
  </g>
}
