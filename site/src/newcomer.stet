// The newcomer whom the porter is to house next: where they are, and what they want.
import ./announcement { Announcement }
import ./step { Room }
import ./vector { Vector }
import ./wish { Wish, make_wish }
import ./yard

// A newcomer climbs onto a cart that comes this near.
pub const boarding_distance = 42.0

// They appear about this far from it.
const fetching_distance = 400.0

pub type Whereabouts =
  | waiting(at: Vector)
  | aboard
  | absent  // Nobody comes once the last vacancy in reach has been filled.

pub data Newcomer {
  whereabouts: Whereabouts,
  wish: Wish?,
  declined: List<Room> = [],        // The vacant rooms that they've turned down.
  is_wish_explained: Bool = false,  // The doors have closed, and they say what would have done.
}

// Whoever appears once the rooms in `housed` have been filled, with the cart at `porter`. An
// announcement has a first newcomer even if it leaves no vacancy.
pub fn send_for_newcomer(
  announcement: Announcement,
  waiting_places: [Vector],
  housed: [Room],
  porter: Vector,
) -> Newcomer {
  has_filled_last =
    not housed.is_empty() and housed.size == announcement.stretch.vacancies(announcement.rule).size
  Newcomer {
    whereabouts: if has_filled_last { :absent } else { where_to_appear(waiting_places, porter) },
    wish: make_wish(announcement, waiting_places, housed),
  }
}

// A newcomer waits a fair way from the cart. It's best if that's across the courtyard, and not so
// near a mat that the porter might knock by accident. A rehearsed rule may leave no waiting place,
// and then the newcomer climbs straight onto the cart.
fn where_to_appear(waiting_places: [Vector], porter: Vector) -> Whereabouts {
  middle = yard.depth / 2.0
  best = waiting_places.min_by(place => {
    is_across = (place.y < middle) != (porter.y < middle)
    is_by_mats = min(place.y, yard.depth - place.y) < 2.0 * yard.mat_depth
    (place.distance_to(porter) - fetching_distance).abs()
      + (if is_across { 0.0 } else { 150.0 })
      + (if is_by_mats { 120.0 } else { 0.0 })
  })

  if best is some(place) { :waiting(place) } else { :aboard }
}

pub fn Newcomer.is_aboard(self) -> Bool { @whereabouts is :aboard }

pub fn Newcomer.can_board(self, porter: Vector) -> Bool {
  :waiting(place) = @whereabouts else return false
  not (place.distance_to(porter) > boarding_distance)
}

pub fn Newcomer.would_tip_for(self, room: Room) -> Bool {
  @wish is some(wish) and wish.is_by_friend(room)
}

// Settles whether they say what would have granted their wish. After a housing, one who was never
// fetched keeps quiet, or they'd be taken for the newcomer who has just gone in.
pub fn Newcomer.see_doors_close(edit self, was_anyone_housed: Bool) {
  @is_wish_explained = @wish is not none and (@is_aboard() or not was_anyone_housed)
}
