// Everybody Change Rooms: a dodging game in an infinite hotel.
import ./controls
import ./session
import ./views/lobby { Lobby }
import ./views/play { Play }

view Page() {
  <main
    class="dark"
    on.keydown={if session.screen == :playing { controls.press_key(event) }}
    on.keyup={controls.release_key(event)}
  >
    match session.screen {
      :lobby => <Lobby/>
      :playing => <Play/>
    }
  </main>
}
