// The game that's being played, and the loop that runs it.
import ./commentary { Remark }
import ./controls
import ./game as games { Game, News }
import ./music
import ./program { Program }
import ./records
import ./rule { Rule }
import ./sound
import ./stopwatch
import ./stretch { Stretch }
import ./vector { Vector }

pub type Screen = lobby | desk | playing | paused | finished

pub var screen = Screen.lobby
pub var game = Game(:night(0))
pub var is_help_open = false

// The best score as it stood when this night began.
pub var best_before = 0

// The latest remark, with the place and the round's time at which it was made.
pub data Callout { remark: Remark, at: Vector, clock: Int }
var latest: Callout? = none

const callout_time = 3000

pub live callout = if @latest is some(made) and @game.round.clock < made.clock + callout_time {
  made
} else {
  none
}

pub fn start_night() { start(:night(draw_seed())) }

// Each rehearsal with wishes picks its friends afresh.
pub fn rehearse(rule: Rule, stretch: Stretch, has_wishes: Bool) {
  start(:rehearsal(rule, stretch, if has_wishes { :on(draw_seed()) } else { :off }))
}

pub fn rehearse_again() {
  if @game.program is :rehearsal(rule, stretch, _) { rehearse(rule, stretch, @game.has_wishes()) }
}

fn draw_seed() -> Int { Random.below(1_000_000_000) }

fn start(chosen: Program) {
  @game = Game(chosen)
  @best_before = records.best
  @latest = none
  controls.let_go()
  sound.play(music.jingle(:announced))
  @screen = :playing
}

pub fn end_night() { @screen = :finished }
pub fn go_to_desk() { @screen = :desk }
pub fn go_to_lobby() { @screen = :lobby }

fn pause() {
  if @screen == :playing { toggle_pause() }
}

pub fn toggle_pause() {
  match @screen {
    :playing => @screen = :paused
    :paused => @screen = :playing
    else => {}
  }

  // Input from before the change is stale, and a key may be let go where the page can't hear it.
  controls.let_go()
}

pub fn open_help() {
  pause()
  @is_help_open = true
}

pub fn close_help() { @is_help_open = false }

task pause_when_away {
  loop {
    await Window.wait_for(["blur", "visibilitychange"])
    pause()
  }
}

task play {
  run while @screen == :playing

  var watch = await stopwatch.start()
  while not @game.is_over() { play_frame(await watch.lap()) }

  // The last mistake stays in view for a moment before the report covers it.
  await sleep(900ms)
  end_night()
}

fn play_frame(time: Int) {
  before = @game.round.clock
  batch = @game.advance(time, controls.steering(@game.round.left_edge()))
  for news in batch { tell(news, batch) }
  sound.play(music.waltz(@game.round.announcement(), before, @game.round.clock))
}

fn tell(news: News, batch: [News]) {
  sound.play(music.jingle(news))
  if news == :announced { @latest = none }

  // The score is saved as it's made, so closing the tab doesn't lose a record.
  if news is :event(:housed(_)) and not @game.is_rehearsal() { records.note_score(@game.score()) }
  if commentary.remark_on(news, @game.round, batch: batch) is some(remark) {
    @latest = Callout { remark, at: @game.round.cart.position, clock: @game.round.clock }
  }
}
