// Everyone who crosses the screen during one announcement, and where they are at each moment.
import ./announcement { Announcement }
import ./arc { Arc }
import ./stretch { Journey }
import ./timetable { BagCount, shortest_preview }
import ./vector { Vector }

pub const guest_radius = 14.0
pub const bag_radius = 8.0

// A guest, whose place is 0, or one of the bags behind them.
pub data Traveler { journey: Journey, place: BagCount, progress: F64 }

pub fn Traveler.position(self) -> Vector { Arc(@journey).at(@progress) }
pub fn Traveler.direction(self) -> Vector { Arc(@journey).direction_at(@progress) }

pub fn Traveler.radius(self) -> F64 {
  if @place == 0 { guest_radius } else { bag_radius }
}

fn Traveler.touches(self, center: Vector, radius: F64) -> Bool {
  @position().distance_to(center) < radius + @radius()
}

// The preview draws `journeys`, which are always those of the rule that was announced.
pub type Traffic { pub readonly announcement: Announcement, pub readonly journeys: List<Journey> }
  claim @journeys == @announcement.stretch.journeys(@announcement.rule)

pub fn Traffic.new(take announcement: Announcement) -> Traffic {
  claim result.announcement == announcement

  Traffic { journeys: announcement.stretch.journeys(announcement.rule), announcement }
}

pub fn Traffic.travelers(self, clock: Int) -> List<Traveler> {
  // Nobody moves until the preview is over, and then only on a journey that it showed.
  claim if clock <= shortest_preview or @announcement.timetable.phase(clock) == :preview {
    result.is_empty()
  }

  claim every traveler in result { @journeys.has(traveler.journey) }

  // Everyone on a listed journey does set off, and is where the timetable says and nowhere else.
  claim every place: BagCount {
    if @announcement.timetable.progress(place, clock) is some(progress) {
      every journey in @journeys { result.has(Traveler { journey, place, progress }) }
    }
  }

  claim every traveler in result {
    @announcement.timetable.progress(traveler.place, clock) == traveler.progress
  }

  timetable = @announcement.timetable
  var travelers = List<Traveler>()
  for place in reverse 0..=timetable.bags {
    invariant every later: BagCount {
      if later > place and timetable.progress(later, clock) is some(share) {
        every journey in @journeys {
          travelers.has(Traveler { journey, place: later, progress: share })
        }
      }
    }

    progress = timetable.progress(place, clock) else continue
    spec earlier = travelers
    for i, journey in @journeys {
      // Saying what the list keeps and gains makes the proof quick.
      invariant every traveler in earlier { travelers.has(traveler) }
      invariant every done in @journeys[..i] {
        travelers.has(Traveler { journey: done, place, progress })
      }

      travelers.push(Traveler { journey, place, progress })
    }
  }

  travelers
}

// Someone who is touching the circle at `center`.
pub fn Traffic.touching(self, center: Vector, radius: F64, clock: Int) -> Traveler? {
  claim if result is some(met) { @travelers(clock).has(met) and met.touches(center, radius) }
  claim if result is none {
    every traveler in @travelers(clock) { not traveler.touches(center, radius) }
  }

  @travelers(clock).last_where(it => it.touches(center, radius))
}
