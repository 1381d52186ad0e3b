// A porter for tests to play with. It looks a second or so ahead, and sees only what a player can.
import ./cart { Cart, Steering }
import ./round { Round }
import ./vector { Vector }
import ./yard

// The porter makes up its mind this often, in milliseconds.
pub const reaction_time = 150

// Glances are close enough together that a fast guest can't slip between two of them.
const glance = 25
const glances = 48

// The waiting newcomer, or else the nearest vacant room that's as they wish.
fn goal(round: Round) -> Vector {
  if round.newcomer.whereabouts is :waiting(place) { return place }
  here = round.cart.position
  rooms = round.newcomer.wish?.rooms else round.stretch().vacancies(round.rule())
  mats =
    rooms.filter(room => not round.register.housed.has(room)).map(room => yard.out_from(room, 26.0))
  mats.min_by(mat => mat.distance_to(here)) else here
}

// Where everyone near the cart will be at each glance, and how near is too near.
fn forecast(round: Round) -> List<List<(Vector, F64)>> {
  List.filled_by(glances, i => {
    travelers = round.traffic.travelers(round.clock + (i + 1) * glance)
    travelers
      .map(traveler => (traveler.position(), traveler.radius() + cart.radius + 5.0))
      .filter(((place, _)) => place.distance_to(round.cart.position) < 60.0 + 11.0 * F64(i))
  })
}

// A plan is better the nearer it keeps to the goal, and much worse the sooner it meets someone.
fn cost(round: Round, plan: Steering, goal: Vector, crowds: [List<(Vector, F64)>]) -> F64 {
  var ghost = copy round.cart, total = 0.0
  for i, crowd in crowds {
    for _ in 0..2 { ghost.roll(plan, F64(glance) / 2000.0, round.left_edge()) }
    total += ghost.position.distance_to(goal)
    if crowd.any(((place, gap)) => place.distance_to(ghost.position) < gap) {
      total += 5000.0 * F64(glances - i)
    }
  }

  total
}

pub fn steer(round: Round) -> Steering {
  target = goal(round)
  var plans: List<Steering> = [:toward(target), :toward(round.cart.position)]
  for distance in [20.0, 60.0, 180.0] {
    for turn in 0..12 {
      angle = (F64(turn) * 30.0).to_radians()
      plans.push(
        :toward(round.cart.position + Vector { x: angle.cos(), y: angle.sin() } * distance)
      )
    }
  }

  crowds = forecast(round)
  plans.min_by(plan => cost(round, plan, target, crowds)) else :coast
}
