// The first screen.
import icons { Icon }
import ../controls
import ../program
import ../records
import ../session
import ./showing { Showing }

const backdrop = program.announcement(2, 0)

pub view Lobby() {
  <header>
    <hgroup>
      <h1>"Everybody Change Rooms"</h1>
      <p>"The hotel is infinite, and it's full. There's always room for one more."</p>
    </hgroup>
    <div class="row">
      <button class="primary" autofocus on.click={session.start_night()}>
        <Icon name={icons.concierge_bell}/>"Start the night shift"
      </button>
      <button on.click={session.go_to_desk()}>"Be the manager"</button>
      <button on.click={session.open_help()}>"How to play"</button>
    </div>
  </header>
  <div class="stage"><Showing announcement={backdrop} window={controls.window}/></div>
  <footer class="advice">
    <span>
      "Dodge the guests, and wheel each newcomer to a room that the manager's rule leaves empty."
      if records.best > 0 { <b class="best">" Best night: {records.best} housed."</b> }
    </span>
  </footer>
}
