// An announcement that plays over and over by itself, with no porter.
import ../announcement { Announcement }
import ../picture { Orientation }
import ../stopwatch
import ../traffic { Traffic }
import ../yard
import ./courtyard { Courtyard }

// Nobody has to get ready, so most of the preview is left out.
const preview_shown = 2500

pub view Showing(
  announcement: Announcement,
  orientation: Orientation,
  marks_vacancies: Bool = false,
  on.finish,
) {
  var elapsed = 0

  live traffic = Traffic(announcement)
  live start = announcement.timetable.preview - preview_shown

  task run {
    restart on announcement

    @elapsed = 0
    if Window.matches_media("(prefers-reduced-motion: reduce)") { return }
    var watch = await stopwatch.start()
    loop {
      while @start + @elapsed < announcement.timetable.end() {
        time = await watch.lap()
        @elapsed += time
      }

      @elapsed = 0
      on.finish()
    }
  }

  <Courtyard
    traffic={@traffic}
    clock={@start + @elapsed}
    left={yard.left_edge(announcement.stretch)}
    orientation={orientation}
    marks_vacancies={marks_vacancies}
    aria-label="Guests changing rooms across the courtyard"
  />
}
