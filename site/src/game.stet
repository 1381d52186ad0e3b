// A night's work: one round after another, until the hotel has lost all of its stars.
import ./cart { Steering }
import ./program { Program, first_wishes }
import ./register { Register }
import ./round { Event, Round, longest_moment }
import ./timetable { shortest_preview }
import ./wish { Wish }

pub const most_stars = 5

// Housing this many newcomers during one announcement wins back a star.
pub const good_review = 3

// So does every tip that makes a multiple of this.
pub const tips_for_star = 5

pub type Stars = Int where 0 <= it <= most_stars

pub type News = event(Event) | announced | nobody_housed | star_regained | star_for_tips

pub type Game {
  pub readonly round: Round,
  pub readonly stars: Stars = most_stars,
  earlier: List<Register> = [],
  pub readonly program: Program,
}
  // The round that's played is the one that the program has for this point in the night.
  claim @round.announcement() == @program.announcement(@earlier.size + 1)

pub fn Game.new(take chosen: Program) -> Game {
  claim total_housed(result) == 0 and total_tips(result) == 0 and result.program == chosen
  claim result.stars == most_stars and result.earlier.is_empty() and result.round.clock == 0

  Game { round: Round.first(chosen.announcement(1)), program: chosen }
}

pub fn Game.round_number(self) -> Int { @earlier.size + 1 }
pub fn Game.is_rehearsal(self) -> Bool { @program.is_rehearsal() }
pub fn Game.has_wishes(self) -> Bool { @program.has_wishes() }
pub fn Game.is_over(self) -> Bool { @stars == 0 }

// Vacant rooms are marked at first. After that, the player has to work them out.
pub fn Game.marks_vacancies(self) -> Bool { @round_number() <= 2 }

// In the same way, a night's first wishes are worked out for the player, until the doors close.
pub fn Game.marked_wish(self) -> Wish? {
  is_lesson = not @is_rehearsal() and @round_number() == first_wishes
  if is_lesson and @round.phase() != :closed { @round.newcomer.wish } else { none }
}

pub fn Game.registers(self) -> List<Register> { @earlier + [@round.register] }

// The score isn't kept anywhere but in the registers, so it can't differ from the number housed.
pub fn Game.score(self) -> Int {
  claim result == total_housed(self)

  @earlier.sum(register => register.housed.size) + @round.register.housed.size
}

pub fn Game.tips(self) -> Int {
  claim result == total_tips(self)

  @earlier.sum(register => register.tipped.size) + @round.register.tipped.size
}

spec fn total_housed(game: Game) -> Int {
  game.earlier.sum(register => register.housed.size) + game.round.register.housed.size
}

spec fn total_tips(game: Game) -> Int {
  game.earlier.sum(register => register.tipped.size) + game.round.register.tipped.size
}

spec fn tippings(news: [News]) -> Int { news.count(it => it is :event(:tipped(_))) }

spec fn housings(news: [News]) -> Int { news.count(it => it is :event(:housed(_))) }

spec fn stars_won(news: [News]) -> Int {
  news.count(it => it is :star_regained | :star_for_tips)
    - news.count(it => it is :event(:bumped(_) | :refused(_, _)) | :nobody_housed)
}

// Getting from `before` to `after` in `time` cuts nothing short. A new round starts from 0, and
// only when the last has run its course. Any round in between has had a preview at the least.
spec fn skips_nothing(before: Game, after: Game, time: Int) -> Bool {
  rounds_begun = after.earlier.size - before.earlier.size
  if rounds_begun == 0 {
    return identical(after.round.traffic, before.round.traffic)
      and 0 <= after.round.clock - before.round.clock <= time
  }

  rest_of_round = before.round.timetable().end() - before.round.clock
  rounds_begun > 0
    and max(rest_of_round, 0) + (rounds_begun - 1) * shortest_preview + after.round.clock <= time
}

// A clock that's running gets all of `time`.
spec fn keeps_up(before: Game, after: Game, time: Int) -> Bool {
  before.round.is_held
    or after.earlier.size > before.earlier.size
    or (not after.round.is_held and after.round.clock == before.round.clock + time)
}

pub fn Game.advance(edit self, time: Int, steering: Steering) -> List<News> {
  claim total_housed(self) == total_housed(old self) + housings(result)
  claim total_tips(self) == total_tips(old self) + tippings(result)
  claim @stars == max(old @stars + stars_won(result), 0)
  claim if old @is_over() { identical(self, old self) and result.is_empty() }

  // The night keeps to its program and its clock, and each new round is announced when it's due.
  claim @program == old @program
  claim skips_nothing(old self, self, max(time, 0))
  claim @is_over() or keeps_up(old self, self, max(time, 0))
  claim @earlier.size == old @earlier.size + result.count(it => it is :announced)
  claim if @round.is_over() { old @round.is_over() }

  // However the frames fall, one that brings a new announcement shows it before anyone has moved.
  claim if time <= shortest_preview and @round_number() != old @round_number() {
    @round.phase() == :preview
  }

  var news = List<News>(), left = time
  while left > 0 and not @is_over() {
    invariant total_housed(self) == total_housed(old self) + housings(news)
    invariant total_tips(self) == total_tips(old self) + tippings(news)
    invariant @stars == max(old @stars + stars_won(news), 0)
    invariant min(time, 0) <= left <= time
    invariant skips_nothing(old self, self, time - left)
    invariant keeps_up(old self, self, time - left)
    invariant @earlier.size == old @earlier.size + news.count(it => it is :announced)
    invariant if @round.is_over() { old @round.is_over() }
    invariant if old @is_over() { identical(self, old self) and news.is_empty() }

    moment = min(left, longest_moment)
    left -= moment
    events = @round.advance(moment, steering)
    news.append(@review_all(events))
    if @round.is_over() {
      @begin_next_round()
      news.push(:announced)
    }
  }

  news
}

fn Game.review_all(edit self, events: [Event]) -> List<News> {
  claim identical(self, Game { ..old self, stars: @stars })
  claim housings(result) == events.count(it => it is :housed(_))
  claim tippings(result) == events.count(it => it is :tipped(_))
  claim result.count(it => it is :announced) == 0
  claim @stars == max(old @stars + stars_won(result), 0)

  var news = List<News>()
  for event in events {
    invariant @stars == max(old @stars + stars_won(news), 0)

    news.push(:event(event))
    if @review(event) is some(verdict) { news.push(verdict) }
  }

  news
}

// Changes the hotel's stars for something that has happened, and says why if the event doesn't.
fn Game.review(edit self, event: Event) -> News? {
  housed = @round.register.housed.size
  match event {
    :bumped(_) | :refused(_, _) => @lose_star()
    :began(:closed) if housed == 0 => {
      @lose_star()
      return :nobody_housed
    }
    :housed(_) if housed == good_review and 0 < @stars < most_stars => {
      @stars += 1
      return :star_regained
    }
    :tipped(_) if @tips() % tips_for_star == 0 and 0 < @stars < most_stars => {
      @stars += 1
      return :star_for_tips
    }
    else => {}
  }

  none
}

// A bump and a refusal can come in the same moment, when there's only one star left to lose.
fn Game.lose_star(edit self) { @stars = max(@stars - 1, 0) }

fn Game.begin_next_round(edit self) {
  claim total_housed(self) == total_housed(old self) and total_tips(self) == total_tips(old self)
  claim @earlier.size == old @earlier.size + 1 and not @round.is_over()

  announcement = @program.announcement(@round_number() + 1)
  @earlier.push(@round.register)
  @round = @round.next(announcement)
}
