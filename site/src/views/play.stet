// The screen on which the game is played.
import icons { Icon }
import ../commentary
import ../controls
import ../session
import ../sound
import ../vector { Vector }
import ../yard
import ./banner { Banner }
import ./courtyard { Courtyard }
import ./marks { placed }
import ./porter { Porter, WaitingNewcomer }
import ./report { Report }

pub view Play() {
  live playing = session.game

  <Banner><Buttons/></Banner>
  <div class="stage" class.on-end={controls.orientation.is_turned}>
    // This fills the stage, so that a thumb can steer from beside the picture.
    <div
      class="pad"
      on.pointerdown={controls.press_pointer(event, cart_in_stretch())}
      on.pointermove={controls.move_pointer(event, cart_in_stretch())}
      on.pointerup={controls.release_pointer(event)}
      on.pointercancel={controls.release_pointer(event)}
    >
      <Scene/>
    </div>
    if session.screen == :paused { <PauseCard/> }
  </div>
  <footer>
    if @playing.has_wishes() { <Request/> }
    <div class="advice" role="status">
      if session.callout is some(callout) {
        <span class={callout.remark.tone.name}>{callout.remark.text}</span>
      } else {
        {
          commentary.advice(
            @playing.round,
            @playing.marks_vacancies(),
            @playing.marked_wish() is not none,
          )
        }
      }
    </div>
  </footer>
  if session.screen == :finished { <Report/> }
}

fn cart_in_stretch() -> Vector {
  round = session.game.round
  round.cart.position - Vector { x: round.left_edge() }
}

// This has a place of its own, so that no remark hides it.
view Request() {
  live words = commentary.request(session.game.round)

  <div class="wish" class.spoken={@words is not none} role="status">
    if @words is some(words) {
      <p key={session.game.score()} class.missed={session.game.round.phase() == :closed}>{words}</p>
    }
  </div>
}

view Buttons() {
  <button
    class="ghost icon"
    aria-label="Mute"
    aria-pressed={sound.is_muted}
    data-tip="Mute"
    data-tip-keys="M"
    on.click={sound.toggle()}
  >
    <Icon name={if sound.is_muted { icons.volume_x } else { icons.volume_2 }}/>
  </button>
  <button
    class="ghost icon"
    aria-label="How to play"
    data-tip="How to play"
    data-tip-keys="?"
    on.click={session.open_help()}
  >
    <Icon name={icons.circle_help}/>
  </button>
  <button
    class="ghost icon"
    aria-label="Pause"
    aria-pressed={session.screen == :paused}
    data-tip="Pause"
    data-tip-keys="P"
    on.click={session.toggle_pause()}
  >
    <Icon name={icons.pause}/>
  </button>
}

// This isn't a dialog, so that the paths can be studied while the game stands still.
view PauseCard() {
  <div class="paused row">
    <h2>"Paused"</h2>
    <button class="primary" autofocus on.click={session.toggle_pause()}>"Carry on"</button>
    <button on.click={session.end_night()}>"End the night"</button>
  </div>
}

view Scene() {
  live round = session.game.round

  <Courtyard
    traffic={@round.traffic}
    clock={@round.clock}
    left={@round.left_edge()}
    orientation={controls.orientation}
    housed={@round.register.housed}
    marks_vacancies={session.game.marks_vacancies()}
    marked_wish={session.game.marked_wish()}
    aria-label="The courtyard, from room {@round.stretch().first_room()} to room {@round.stretch().last_room()}"
  >
    if @round.newcomer.whereabouts is :waiting(place) { <WaitingNewcomer at={place}/> }
    <Porter
      trolley={@round.cart}
      has_newcomer={@round.newcomer.is_aboard()}
      is_clear={@round.is_cart_clear()}
      is_dazed={@round.is_dazed()}
      knock={@round.knock}
    />
    if session.callout is some(callout) { <Shout key={callout.clock} callout={callout}/> }
  </Courtyard>
}

// It's drawn on the courtyard's side of the cart, so that it hides no room.
view Shout(callout: session.Callout) {
  live inward = Vector { y: if callout.at.y < yard.depth / 2.0 { 66.0 } else { -66.0 } }

  <g transform={placed(callout.at + @inward)}>
    <text class="shout upright {callout.remark.tone.name}">{callout.remark.shout}</text>
  </g>
}
