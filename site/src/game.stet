// A night's work: one round after another, until the hotel has lost all of its stars.
import ./cart { Steering }
import ./program { Program }
import ./register { Register }
import ./round { Event, Round }

pub const most_stars = 5

// Housing this many newcomers during one announcement wins back a star.
pub const good_review = 3

// Milliseconds are played in pieces no longer than this, so a slow screen misses no collision.
const longest_moment = 10

pub type Stars = Int where 0 <= it <= most_stars

pub type News = event(Event) | announced | nobody_housed | star_regained

pub type Game {
  pub readonly round: Round,
  pub readonly stars: Stars = most_stars,
  earlier: List<Register> = [],
  pub readonly program: Program,
}

pub fn Game.new(take chosen: Program) -> Game {
  claim result.score() == 0

  Game { round: Round.first(chosen.announcement(1)), program: chosen }
}

pub fn Game.round_number(self) -> Int { @earlier.size + 1 }
pub fn Game.is_rehearsal(self) -> Bool { @program is :rehearsal(_, _) }
pub fn Game.is_over(self) -> Bool { @stars == 0 }

// Vacant rooms are marked at first. After that, the player has to work them out.
pub fn Game.has_signs(self) -> Bool { @round_number() <= 2 }

pub fn Game.registers(self) -> List<Register> { @earlier + [@round.register] }

// The score isn't kept anywhere but in the registers, so it can't differ from the number housed.
pub fn Game.score(self) -> Int {
  @earlier.sum(register => register.housed.size) + @round.register.housed.size
}

pub fn Game.advance(edit self, time: Int, steering: Steering) -> List<News> {
  var news = List<News>(), left = time
  while left > 0 and not @is_over() {
    moment = min(left, longest_moment)
    left -= moment
    for event in @round.advance(moment, steering) { news.append(@review(event)) }
    if @round.is_over() {
      @begin_next_round()
      news.push(:announced)
    }
  }

  news
}

// Changes the hotel's stars for something that has happened.
fn Game.review(edit self, event: Event) -> List<News> {
  var news: List<News> = [:event(event)]
  housed = @round.register.housed.size
  match event {
    :bumped(_) | :refused(_, _) => @lose_star()
    :began(:closed) if housed == 0 => {
      @lose_star()
      news.push(:nobody_housed)
    }
    :housed(_) if housed == good_review and 0 < @stars < most_stars => {
      @stars += 1
      news.push(:star_regained)
    }
    else => {}
  }

  news
}

// A bump and a refusal can come in the same moment, when there's only one star left to lose.
fn Game.lose_star(edit self) { @stars = max(@stars - 1, 0) }

fn Game.begin_next_round(edit self) {
  claim @score() == old @score()

  @earlier.push(@round.register)
  @round = @round.next(@program.announcement(@round_number()))
}
