// A night's work: one round after another, until the hotel has lost all of its stars.
import ./cart { Steering }
import ./program { Program }
import ./register { Register }
import ./round { Event, Round, longest_moment }

pub const most_stars = 5

// Housing this many newcomers during one announcement wins back a star.
pub const good_review = 3

pub type Stars = Int where 0 <= it <= most_stars

pub type News = event(Event) | announced | nobody_housed | star_regained

pub type Game {
  pub readonly round: Round,
  pub readonly stars: Stars = most_stars,
  earlier: List<Register> = [],
  pub readonly program: Program,
}

pub fn Game.new(take chosen: Program) -> Game {
  claim total_housed(result) == 0

  Game { round: Round.first(chosen.announcement(1)), program: chosen }
}

pub fn Game.round_number(self) -> Int { @earlier.size + 1 }
pub fn Game.is_rehearsal(self) -> Bool { @program is :rehearsal(_, _) }
pub fn Game.is_over(self) -> Bool { @stars == 0 }

// Vacant rooms are marked at first. After that, the player has to work them out.
pub fn Game.has_signs(self) -> Bool { @round_number() <= 2 }

pub fn Game.registers(self) -> List<Register> { @earlier + [@round.register] }

// The score isn't kept anywhere but in the registers, so it can't differ from the number housed.
pub fn Game.score(self) -> Int {
  claim result == total_housed(self)

  @earlier.sum(register => register.housed.size) + @round.register.housed.size
}

spec fn total_housed(game: Game) -> Int {
  game.earlier.sum(register => register.housed.size) + game.round.register.housed.size
}

spec fn housings(news: [News]) -> Int { news.count(it => it is :event(:housed(_))) }

pub fn Game.advance(edit self, time: Int, steering: Steering) -> List<News> {
  claim total_housed(self) == total_housed(old self) + housings(result)

  var news = List<News>(), left = time
  while left > 0 and not @is_over() {
    invariant total_housed(self) == total_housed(old self) + housings(news)

    moment = min(left, longest_moment)
    left -= moment
    events = @round.advance(moment, steering)
    news.append(@review_all(events))
    if @round.is_over() {
      @begin_next_round()
      news.push(:announced)
    }
  }

  news
}

fn Game.review_all(edit self, events: [Event]) -> List<News> {
  claim identical(self, Game { ..old self, stars: @stars })
  claim housings(result) == events.count(it => it is :housed(_))

  var news = List<News>()
  for event in events {
    news.push(:event(event))
    if @review(event) is some(verdict) { news.push(verdict) }
  }

  news
}

// Changes the hotel's stars for something that has happened, and says why if the event doesn't.
fn Game.review(edit self, event: Event) -> News? {
  housed = @round.register.housed.size
  match event {
    :bumped(_) | :refused(_, _) => @lose_star()
    :began(:closed) if housed == 0 => {
      @lose_star()
      return :nobody_housed
    }
    :housed(_) if housed == good_review and 0 < @stars < most_stars => {
      @stars += 1
      return :star_regained
    }
    else => {}
  }

  none
}

// A bump and a refusal can come in the same moment, when there's only one star left to lose.
fn Game.lose_star(edit self) { @stars = max(@stars - 1, 0) }

fn Game.begin_next_round(edit self) {
  claim total_housed(self) == total_housed(old self)

  @earlier.push(@round.register)
  @round = @round.next(@program.announcement(@round_number()))
}
