// Everybody Change Rooms: a dodging game in an infinite hotel.
import widgets/shortcuts
import widgets/tooltips
import ./commands
import ./controls
import ./game { Game }
import ./round { Round }
import ./session
import ./stopwatch { Stopwatch }
import ./views/desk { Desk }
import ./views/help { Help }
import ./views/lobby { Lobby }
import ./views/play { Play }

// No frame, however late, plays more than a tenth of a second, so a stall can't swallow a preview.
claim before Game.advance(_, time, _) { time <= 100 }
claim never uses Round.advance except [Game.advance]

// Whatever moves takes its time from a Stopwatch, which has that limit. The sheet of shortcuts is
// let off because it calls the browser directly, which counts as a way to ask for a frame.
claim never uses Window.next_frame except [stopwatch.start, Stopwatch.lap, shortcuts.Sheet]

view Page() {
  <main
    class="dark"
    on.keydown={
      commands.press_key(event)
      if session.screen == :playing { controls.press_key(event) }
    }
    on.keyup={controls.release_key(event)}
  >
    match session.screen {
      :lobby => <Lobby/>
      :desk => <Desk/>
      :playing | :paused | :finished => <Play/>
    }
    if session.is_help_open { <Help on.close={session.close_help()}/> }
    <tooltips.Tooltips/>
  </main>
}
