// The end of a night.
import widgets/dialog
import ../commentary
import ../register { Register }
import ../records
import ../session
import ../wording

table rank(score: Int) -> Str {
  ..=0    => "Still looking for the lobby"
  1..=5   => "Trainee bellhop"
  6..=14  => "Night porter"
  15..=29 => "Head porter"
  30..=49 => "Concierge of the countable"
  else    => "Hilbert's right hand"
}

pub view Report() {
  live score = session.game.score()
  live is_rehearsal = session.game.is_rehearsal()
  live round = session.game.round

  fn leave() {
    if @is_rehearsal { session.go_to_desk() } else { session.go_to_lobby() }
  }

  <dialog.AlertDialog class="report" aria-label="The night's report" on.close={leave()}>
    <hgroup>
      <p class="rank">{rank(@score)}</p>
      <h2>"{@score.with_noun("guest")} housed"</h2>
      if session.game.has_wishes() {
        <p class="tips">"{session.game.tips().with_noun("tip")} earned"</p>
      }
      <p class="best">
        if @is_rehearsal {
          "A rehearsal doesn't count toward your best."
        } else if @score > session.best_before and @score >= records.best {
          "That's your best night yet."
        } else if records.best > 0 {
          "Your best is {records.best}."
        } else {
          "Pick up a newcomer, and stop on the doormat of a vacant room."
        }
      </p>
    </hgroup>
    if session.game.is_over() and session.callout is some(last) {
      <p class="last-star">
        "That was the last star. {last.remark.text}"
        if @round.phase() == :closed and commentary.request(@round) is some(words) { " “{words}”" }
      </p>
    }
    <ol class="list" aria-label="Announcements" tabindex="0">
      for i, entry in session.game.registers() key i { <Entry entry={entry}/> }
    </ol>
    <footer>
      if @is_rehearsal {
        <button on.click={leave()}>"Back to the desk"</button>
        <button class="primary" autofocus on.click={session.rehearse_again()}>
          "Rehearse again"
        </button>
      } else {
        <button on.click={leave()}>"Back to the lobby"</button>
        <button class="primary" autofocus on.click={session.start_night()}>
          "Work another night"
        </button>
      }
    </footer>
  </dialog.AlertDialog>
}

view Entry(entry: Register) {
  live rooms =
    entry.housed.map(room => if entry.tipped.has(room) { "{room} (tip)" } else { "{room}" })

  <li>
    <div class="rule">{wording.summary(entry.rule)}</div>
    if entry.housed.is_empty() {
      <span class="rooms muted">"nobody"</span>
    } else {
      <span class="rooms filled">
        "{if entry.housed.size == 1 { "room" } else { "rooms" }} {@rooms.join(", ")}"
      </span>
    }
  </li>
}
