// An announcement that plays over and over by itself, with no porter.
import ../frame { Frame }
import ../traffic { Announcement, Traffic }
import ../yard
import ./courtyard { Courtyard }

// Nobody has to get ready, so most of the preview is left out.
const preview_shown = 2500

pub view Showing(announcement: Announcement, window: Frame, has_signs: Bool = false) {
  var elapsed = 0.0

  live traffic = Traffic(announcement)
  live start = announcement.timetable.preview - preview_shown
  live clock = @start + @elapsed.to_int_clamped() % (announcement.timetable.end() - @start)

  task run {
    run while not Window.matches_media("(prefers-reduced-motion: reduce)")
    restart on announcement

    @elapsed = 0.0
    began = await Window.next_frame()
    loop { @elapsed = await Window.next_frame() - began }
  }

  <Courtyard
    traffic={@traffic}
    clock={@clock}
    left={yard.left_edge(announcement.stretch)}
    window={window}
    has_signs={has_signs}
    aria-label="Guests changing rooms across the courtyard"
  />
}
