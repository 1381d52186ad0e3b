// The game that's being played, and the loop that runs it.
import ./commentary { Remark }
import ./controls
import ./game as games { Game, News }
import ./vector { Vector }

pub type Screen = lobby | playing

// A stalled frame counts as no more than this many milliseconds, so that nobody jumps.
const longest_frame = 100

pub var screen = Screen.lobby
pub var game = Game(0)

// The latest remark, with the place and the round's time at which it was made.
pub data Callout { remark: Remark, at: Vector, clock: Int }
var latest: Callout? = none

const callout_time = 3000

pub live callout = if @latest is some(made) and @game.round.clock < made.clock + callout_time {
  made
} else {
  none
}

pub fn start_night() {
  @game = Game(Random.below(1_000_000_000))
  @latest = none
  controls.let_go()
  @screen = :playing
}

task play {
  run while @screen == :playing

  var last_frame = (await Window.next_frame()).to_int_clamped()
  while not @game.is_over() {
    now = (await Window.next_frame()).to_int_clamped()
    steering = controls.steering(@game.round.left_edge())
    for news in @game.advance(min(now - last_frame, longest_frame), steering) { tell(news) }
    last_frame = now
  }
}

fn tell(news: News) {
  if news == :announced { @latest = none }
  if commentary.remark_on(news, @game.round) is some(remark) {
    @latest = Callout { remark, at: @game.round.cart.position, clock: @game.round.clock }
  }
}
