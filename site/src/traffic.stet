// Everyone who crosses the screen during one announcement, and where they are at each moment.
import ./arc { Arc }
import ./rule { Rule }
import ./stretch { Journey, Stretch }
import ./timetable { BagCount, Timetable, shortest_preview }
import ./vector { Vector }

pub const guest_radius = 14.0
pub const bag_radius = 8.0

pub data Announcement { rule: Rule, stretch: Stretch, timetable: Timetable }

// A guest, whose place is 0, or one of the bags behind them.
pub data Traveler { journey: Journey, place: BagCount, progress: F64 }

pub fn Traveler.position(self) -> Vector { Arc(@journey).at(@progress) }
pub fn Traveler.direction(self) -> Vector { Arc(@journey).direction_at(@progress) }

pub fn Traveler.radius(self) -> F64 {
  if @place == 0 { guest_radius } else { bag_radius }
}

// The preview draws `journeys`, which are always those of the rule that was announced.
pub type Traffic { pub readonly announcement: Announcement, pub readonly journeys: List<Journey> }
  claim @journeys == @announcement.stretch.journeys(@announcement.rule)

pub fn Traffic.new(take announcement: Announcement) -> Traffic {
  claim result.announcement == announcement

  Traffic { journeys: announcement.stretch.journeys(announcement.rule), announcement }
}

pub fn Traffic.travelers(self, clock: Int) -> List<Traveler> {
  // Nobody moves until the preview is over, and then only on a journey that it showed.
  claim if clock <= shortest_preview or @announcement.timetable.phase(clock) == :preview {
    result.is_empty()
  }

  claim every traveler in result { @journeys.has(traveler.journey) }

  timetable = @announcement.timetable
  var travelers = List<Traveler>()
  for place in reverse 0..=timetable.bags {
    progress = timetable.progress(place, clock) else continue
    for journey in @journeys { travelers.push(Traveler { journey, place, progress }) }
  }

  travelers
}

// Someone who is touching the circle at `center`.
pub fn Traffic.touching(self, center: Vector, radius: F64, clock: Int) -> Traveler? {
  @travelers(clock).last_where(it => it.position().distance_to(center) < radius + it.radius())
}
