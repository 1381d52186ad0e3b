import widgets/dialog
import widgets/shortcuts
import ../commands
import ../game { good_review, most_stars, tips_for_star }
import ../program { first_insisting, first_wishes }

pub view Help(on.close) {
  <dialog.Dialog class="help" aria-label="How to play" on.close={on.close()}>
    <h2>"How to play"</h2>
    <ol>
      <li>
        <b>"Read the announcement. "</b>
        "Every guest applies it to their room number. Their paths are drawn before anyone moves."
      </li>
      <li>
        <b>"Fetch the newcomer "</b>
        "in the green hat. Lead the cart with the mouse, push it with the arrow keys or W, A, S and D,"
        " or drag anywhere on the hotel with a finger. It slides, so hold Shift with the keys to creep"
        " into a small gap."
      </li>
      <li>
        <b>"Keep out of the way. "</b>
        "Only the cart itself can be bumped. The ring round it is green where nobody will cross."
      </li>
      <li>
        <b>"Stop on the doormat of a vacant room, "</b>
        "one that nobody is sent to, and then go back for more. Some guests come from off the screen."
      </li>
      <li>
        <b>"Grant wishes. "</b>
        "From announcement {first_wishes}, a newcomer names a friend by the room that the friend has before"
        " the move. A vacant room by the friend's new one, next door on the same wall or directly facing,"
        " earns a tip. From announcement {first_insisting}, a newcomer with a wish takes no other room."
      </li>
    </ol>
    <p>
      "The hotel has {most_stars} stars. It loses one for a bump, for a wrong door, and for an"
      " announcement at which you house nobody. House {good_review} at one announcement to win one back."
      " Every {tips_for_star} tips win one back too."
    </p>
    <shortcuts.Sheet commands={commands.in_game}/>
    <footer><button class="primary" on.click={on.close()}>"Got it"</button></footer>
  </dialog.Dialog>
}
