import ./frame { Frame }
import ./program
import ./views/showing { Showing }

view Page() {
  <main class="dark">
    <div class="stage">
      <Showing announcement={program.announcement(2, 0)} window={Frame { is_turned: false }}/>
    </div>
  </main>
}
