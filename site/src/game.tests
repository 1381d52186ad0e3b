import ./arc { Arc }
import ./patient_porter { Plan }
import ./porter
import ./yard

fn play_round(edit game: Game) -> List<News> {
  var news = List<News>()
  while not news.has(:announced) and not game.is_over() {
    news.append(game.advance(porter.reaction_time, porter.steer(game.round)))
  }

  news
}

// Plays on, steering the same way, until there's news of the wanted kind.
fn play_until(edit game: Game, steering: Steering, is_wanted: fn(News) -> Bool) {
  for _ in 0..600 {
    if game.advance(50, steering).any(is_wanted) { return }
  }

  panic("it didn't happen in half a minute")
}

fn fetch_newcomer(edit game: Game) {
  :waiting(place) = game.round.newcomer else return
  play_until(edit game, :toward(place), news => news == :event(:boarded))
}

test "a careful porter can house someone at each of the first 20 announcements, untouched" {
  set_time_limit(2m)
  var game = Game(:night(1)), housed = 0
  for number in 1..=20 {
    expect game.round_number() == number
    news = play_round(edit game)
    mishaps = news.filter(it => it is :event(:bumped(_) | :refused(_, _)) | :nobody_housed)
    expect (number, mishaps) == (number, [])
    housed += news.count(it => it is :event(:housed(_)))
    expect game.score() == housed
  }

  expect game.stars == 5
}

test "a patient porter loses no star in a night that goes on past the fastest pace" {
  set_time_limit(2m)
  var game = Game(:night(each(2, 3, 999_999_999)))
  for number in 1..=36 {
    plan = Plan(game.round.traffic.announcement)
    while game.round_number() == number and game.stars == 5 {
      _ = game.advance(porter.reaction_time, plan.steer(game.round))
    }

    expect (game.score(), game.stars) == (number, 5)
  }
}

test "the night with seed 2 glides back to room 1 for its thirteenth announcement" {
  var game = Game(:night(2))
  for number in 1..=12 {
    plan = Plan(game.round.traffic.announcement)
    while game.round_number() == number and not game.is_over() {
      _ = game.advance(porter.reaction_time, plan.steer(game.round))
    }
  }

  expect game.round_number() == 13 and game.round.left_edge() > 750.0
  _ = game.advance(1200, :coast)
  round = game.round
  expect round.register.rule.steps == [:add(3), :triple] and round.phase() == :preview
  expect round.left_edge() == 0.0 and 13.0 <= round.cart.position.x <= 1187.0
  expect (round.traffic.journeys[0].from, round.traffic.journeys[0].to) == (1, 12)

  arcs = round.traffic.journeys.map(journey => Arc(journey))
  mats = arcs.filter_map(arc => yard.mat_at(arc.at(arc.progress_at_mat())))
  expect mats.filter(room => room <= 30) == [12, 15, 18, 21, 24, 27, 30]
}

test "housing nobody costs a star each time, and the game stops at the last" {
  var game = Game(:night(1))
  fetch_newcomer(edit game)

  // Nobody crosses this corner during the first five announcements.
  corner = Steering.toward(yard.door(1) - yard.door(3))
  for stars_left in reverse 0..5 {
    play_until(edit game, corner, news => news == :nobody_housed)
    expect game.stars == stars_left
  }

  expect game.is_over() and game.score() == 0 and game.round_number() == 5
  ended = copy game
  expect game.advance(5000, :coast) == [] and game == ended
}

test "a bump costs a star, however slow the frames are" {
  var game = Game(:night(1))
  fetch_newcomer(edit game)
  news = game.advance(8500, :toward(yard.out_from(9, 20.0)))
  expect news.count(it => it is :event(:bumped(_))) == 1 and game.stars == 4
}

test "the third newcomer of a round wins back one star" {
  var game = Game(:night(1))
  game.stars = 2
  var good_rounds = 0
  for _ in 0..6 {
    news = play_round(edit game)
    is_good = news.count(it => it is :event(:housed(_))) >= 3
    expect news.has(:star_regained) == (is_good and good_rounds < 3)
    if is_good { good_rounds += 1 }
  }

  expect good_rounds > 0 and game.stars == min(2 + good_rounds, 5)
}
