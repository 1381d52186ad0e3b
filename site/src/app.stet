// Everybody Change Rooms: a dodging game in an infinite hotel.
import widgets/tooltips
import ./commands
import ./controls
import ./session
import ./views/desk { Desk }
import ./views/help { Help }
import ./views/lobby { Lobby }
import ./views/play { Play }

view Page() {
  <main
    class="dark"
    on.keydown={
      commands.press_key(event)
      if session.screen == :playing { controls.press_key(event) }
    }
    on.keyup={controls.release_key(event)}
  >
    match session.screen {
      :lobby => <Lobby/>
      :desk => <Desk/>
      :playing | :paused | :finished => <Play/>
    }
    if session.is_help_open { <Help on.close={session.close_help()}/> }
    <tooltips.Tooltips/>
  </main>
}
