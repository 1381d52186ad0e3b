// The game that's being played, and the loop that runs it.
import ./controls
import ./game as games { Game }

pub type Screen = lobby | playing

// A stalled frame counts as no more than this many milliseconds, so that nobody jumps.
const longest_frame = 100

pub var screen = Screen.lobby
pub var game = Game(0)

pub fn start_night() {
  @game = Game(Random.below(1_000_000_000))
  controls.let_go()
  @screen = :playing
}

task play {
  run while @screen == :playing

  var last_frame = (await Window.next_frame()).to_int_clamped()
  while not @game.is_over() {
    now = (await Window.next_frame()).to_int_clamped()
    steering = controls.steering(@game.round.left_edge())
    _ = @game.advance(min(now - last_frame, longest_frame), steering)
    last_frame = now
  }
}
