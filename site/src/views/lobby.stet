// The first screen.
import icons { Icon }
import ../controls
import ../program { Program }
import ../records
import ../session
import ../wording
import ./showing { Showing }

// These announcements of the night make the best patterns to watch.
const backdrops: List<Int> = [2, 7, 4, 8]

pub view Lobby() {
  <header>
    <hgroup>
      <h1>"Everybody Change Rooms"</h1>
      <p>"The hotel is infinite, and it's full. There's always room for one more."</p>
    </hgroup>
    <div class="row">
      <button class="primary" autofocus on.click={session.start_night()}>
        <Icon name={icons.concierge_bell}/>"Start the night shift"
      </button>
      <button on.click={session.go_to_desk()}>"Be the manager"</button>
      <button on.click={session.open_help()}>"How to play"</button>
    </div>
  </header>
  <Backdrop/>
  <footer class="advice">
    <span>
      "Dodge the guests, and wheel each newcomer to a room that the manager's rule leaves empty."
      if records.best > 0 { <b class="best">" Best night: {records.best} housed."</b> }
    </span>
  </footer>
}

view Backdrop() {
  var turn = 0

  live announcement = Program.night(0).announcement(backdrops[@turn % backdrops.size])

  <div class="stage">
    <Showing
      announcement={@announcement}
      orientation={controls.orientation}
      on.finish={@turn += 1}
    />
    <p class="proclamation" key={@turn}>"“{wording.summary(@announcement.rule)}!”"</p>
  </div>
}
