import ./arc { Arc }
import ./patient_porter { Plan }
import ./porter
import ./round { close_doors, stop_at, with_friend }
import ./rule { Rule }
import ./step { Room }
import ./stretch { Stretch }
import ./yard

fn play_round(edit game: Game) -> List<News> {
  var news = List<News>()
  while not news.has(:announced) and not game.is_over() {
    news.append(game.advance(porter.reaction_time, porter.steer(game.round)))
  }

  news
}

// Plays on, steering the same way, until there's news of the wanted kind.
fn play_until(edit game: Game, steering: Steering, is_wanted: fn(News) -> Bool) {
  for _ in 0..600 {
    if game.advance(50, steering).any(is_wanted) { return }
  }

  panic("it didn't happen in half a minute")
}

fn fetch_newcomer(edit game: Game) {
  :waiting(place) = game.round.newcomer.whereabouts else return
  play_until(edit game, :toward(place), news => news == :event(:boarded))
}

test "a careful porter can house someone at each of the first 20 announcements, untouched" {
  set_time_limit(2m)
  var game = Game(:night(1)), housed = 0
  for number in 1..=20 {
    expect game.round_number() == number
    news = play_round(edit game)
    mishaps = news.filter(it => it is :event(:bumped(_) | :refused(_, _)) | :nobody_housed)
    expect (number, mishaps) == (number, [])
    housed += news.count(it => it is :event(:housed(_)))
    expect game.score() == housed and news.all(it => it is not :event(:missed(_) | :declined(_)))
  }

  expect (game.score(), game.tips(), game.stars) == (43, 37, 5)
}

test "a patient porter loses no star in a night that goes on past the fastest pace" {
  set_time_limit(2m)
  var game = Game(:night(each(2, 3, 999_999_999))), wishes = 0
  for number in 1..=36 {
    plan = Plan(game.round.announcement())
    if game.round.newcomer.wish is not none { wishes += 1 }
    while game.round_number() == number and game.stars == 5 {
      _ = game.advance(porter.reaction_time, plan.steer(game.round))
    }

    expect (game.score(), game.tips(), game.stars) == (number, wishes, 5)
  }

  expect wishes >= 30
}

test "the night with seed 2 glides back to room 1 for its thirteenth announcement" {
  var game = Game(:night(2))
  for number in 1..=12 {
    plan = Plan(game.round.announcement())
    while game.round_number() == number and not game.is_over() {
      _ = game.advance(porter.reaction_time, plan.steer(game.round))
    }
  }

  expect game.round_number() == 13 and game.round.left_edge() > 750.0
  _ = game.advance(1200, :coast)
  round = game.round
  expect round.rule().steps == [:add(3), :triple] and round.phase() == :preview
  expect round.left_edge() == 0.0 and 13.0 <= round.cart.position.x <= 1187.0
  expect (round.traffic.journeys[0].from, round.traffic.journeys[0].to) == (1, 12)

  arcs = round.traffic.journeys.map(journey => Arc(journey))
  mats = arcs.filter_map(arc => yard.mat_at(arc.at(arc.progress_at_mat())))
  expect mats.filter(room => room <= 30) == [12, 15, 18, 21, 24, 27, 30]
}

test "housing nobody costs a star each time, and the game stops at the last" {
  var game = Game(:night(1))
  fetch_newcomer(edit game)

  // Nobody crosses this corner during the first five announcements.
  corner = Steering.toward(yard.door(1) - yard.door(3))
  for stars_left in reverse 0..5 {
    play_until(edit game, corner, news => news == :nobody_housed)
    expect game.stars == stars_left
  }

  expect game.is_over() and game.score() == 0 and game.round_number() == 5
  ended = copy game
  expect game.advance(5000, :coast) == [] and game == ended
}

test "a bump costs a star, however slow the frames are" {
  var game = Game(:night(1))
  fetch_newcomer(edit game)
  news = game.advance(8500, :toward(yard.out_from(9, 20.0)))
  expect news.count(it => it is :event(:bumped(_))) == 1 and game.stars == 4
}

test "the third newcomer of a round wins back one star" {
  var game = Game(:night(1))
  game.stars = 2
  var good_rounds = 0
  for _ in 0..6 {
    news = play_round(edit game)
    is_good = news.count(it => it is :event(:housed(_))) >= 3
    expect news.has(:star_regained) == (is_good and good_rounds < 3)
    if is_good { good_rounds += 1 }
  }

  expect good_rounds > 0 and game.stars == min(2 + good_rounds + game.tips() / 5, 5)
}

// The fourth announcement of a night, with the first friend going from 7 to 21.
fn tripling(stars: Stars, tips: Int) -> Game {
  var earlier = Register(Rule { steps: [:double] })
  for i in 0..tips { _ = earlier.check_in(2 * i + 1, has_tip: true) }
  night = Program.night(0)
  round = with_friend(7, night.announcement(4))
  Game {
    round,
    stars,
    earlier: [earlier, Register(earlier.rule), Register(earlier.rule)],
    program: night,
  }
}

fn knock(edit game: Game, room: Room) -> List<News> {
  stop_at(edit game.round, room)
  game.advance(500, :coast)
}

fn grant_wish(edit game: Game) -> List<News> {
  wish = copy game.round.newcomer.wish else panic("there's no wish")
  knock(edit game, wish.rooms[0])
}

// Houses the newcomer in a vacant room that isn't by the friend.
fn miss_wish(edit game: Game) {
  wish = copy game.round.newcomer.wish else panic("there's no wish")
  register = copy game.round.register
  vacancies = game.round.stretch().vacancies(game.round.rule())
  room = vacancies.first_where(it => not wish.rooms.has(it) and not register.housed.has(it))
  expect knock(edit game, room else panic("it's full")).has(:event(:missed(wish)))
}

test "a granted wish adds to the score and the tips, and a missed one only to the score" {
  (room, tips): (Room, Int) = each((19, 1), (22, 1), (23, 1), (20, 0))
  var game = tripling(3, 0)
  _ = knock(edit game, room)
  expect (game.score(), game.tips(), game.stars) == (1, tips, 3)
}

test "every fifth tip wins back a star" {
  for tips in 0..=15 {
    var game = tripling(3, tips)
    is_fifth = tips is 4 | 9 | 14
    expect grant_wish(edit game).has(:star_for_tips) == is_fifth
    expect game.stars == if is_fifth { 4 } else { 3 }
  }
}

test "a housing without a tip doesn't win the fifth tip's star again" {
  var game = tripling(3, 5)
  miss_wish(edit game)
  expect (game.tips(), game.stars) == (5, 3)
}

test "one knock can win both stars, but there are never more than five" {
  (before, after): (Stars, Stars) = each((2, 4), (3, 5), (4, 5), (5, 5))
  var game = tripling(before, 4)
  for _ in 0..2 { miss_wish(edit game) }
  expect game.stars == before
  _ = grant_wish(edit game)
  expect game.stars == after
}

test "the star for a fifth tip isn't saved for later" {
  var game = tripling(5, 4)
  _ = grant_wish(edit game)
  expect (game.tips(), game.stars) == (5, 5)
  bump = Event.bumped(game.round.traffic.journeys[0])
  _ = game.review(bump)
  _ = grant_wish(edit game)
  expect (game.tips(), game.stars) == (6, 4)
}

test "a fifth tip doesn't reopen a night that a bump has just ended" {
  var game = tripling(1, 5)
  bump = Event.bumped(game.round.traffic.journeys[0])
  _ = game.review_all([bump, :housed(19), :tipped(19)])
  expect game.is_over()
}

test "a declined room costs no star, but housing nobody still does" {
  var game = Game(:rehearsal(Rule { steps: [:make_way(13, 4)] }, Stretch {}, :on(0)))
  expect knock(edit game, 14) == [:event(:declined(14))] and game.stars == 5
  play_until(edit game, :coast, news => news == :announced)
  expect (game.score(), game.tips(), game.stars) == (0, 0, 4)
    and game.round.newcomer.whereabouts == :aboard
}

test "a wish is marked at a night's fourth announcement alone, until the doors close" {
  rehearsal = Program.rehearsal(Rule { steps: [:triple] }, Stretch {}, :on(0))
  var game = Game(each(Program.night(0), rehearsal))
  for number in 1..=14 {
    is_marked = number == 4 and game.program != rehearsal
    expect game.marked_wish() == if is_marked { game.round.newcomer.wish } else { none }
    expect number < 4 or game.round.newcomer.wish is not none
    close_doors(edit game.round)
    expect game.marked_wish() is none
    game.begin_next_round()
  }
}
