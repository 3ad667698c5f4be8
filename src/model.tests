// A slow model, written from the spec's words, that plays out a season card by card. It works in
// plain cents and millionths, and uses nothing of the program's.
import big { Nat }
import time

pub const million = 1_000_000

// Cards that pay the same prize.
pub data Pile { cards: Int, prize: Int }

pub data Game {
  jackpot_cards: Int,
  blanks: Int,
  consolation: List<Pile>,
  final_week: Int,
  to_jackpot: Int,
  to_winner: Int,
  fee: Int,
  setup: Int,
  weekly: Int,
  tiers: List<(Int, Int)>,  // Each row's jackpot size and takings.
  limit: Int,
  played: List<Night> = [],
  round_to: Int? = none,
  first_date: time.Date = time.Date { year: 2028, month: 2, day: 1 },  // It's before a leap day.
}

// A week that has been played. It has no draw if it was called off.
pub data Night { draw: Draw?, expenses: Int? }

pub data Draw { takings: Int, prize: Int }

pub data Course {
  week: Int = 0,
  takings: Int = 0,
  jackpot: Int,
  raffle_prizes: Int = 0,
  consolation_prizes: Int = 0,
  expenses: Int,
}

// How many of the deck's shuffles take each course.
pub type Courses = Map<Course, Nat>

pub fn Course.paid_out(self) -> Int { @jackpot + @raffle_prizes + @consolation_prizes + @expenses }

pub fn Course.proceeds(self, seed: Int) -> Int { @takings + seed - @paid_out() }

pub fn Course.is_loss(self) -> Bool { @paid_out() > @takings }

pub fn Course.loss(self) -> Int { @paid_out() - @takings }

pub fn nat(n: Int) -> Nat { Nat.from_u64(u64(n)) }

// How many shuffles take a course that passes the test.
pub fn how_often(courses: Courses, passes: fn(Course) -> Bool) -> Nat {
  var count = Nat.zero()
  for course, shuffles in courses {
    if passes(course) { count = count.add(shuffles) }
  }

  count
}

pub fn Game.cards(self) -> Int {
  @jackpot_cards + @blanks + @consolation.sum(pile => pile.cards)
}

pub fn Game.date_of(self, week: Int) -> time.Date {
  @first_date.plus_days(7 * (week - 1)) else panic("it's a few years on")
}

// What each losing card of the whole deck pays.
pub fn Game.prizes(self) -> List<Int> {
  List.filled(@blanks, 0) + @consolation.flat_map(pile => List.filled(pile.cards, pile.prize))
}

// What each card that has been turned paid.
pub fn Game.turned(self) -> List<Int> { @played.filter_map(night => night.draw?.prize) }

// How many shuffles of the whole deck begin with the cards that have been turned.
pub fn Game.shuffles(self) -> Nat {
  turned = @turned()
  var count = orders(@cards() - turned.size)
  for at, prize in turned {
    choices = @prizes().count(each => each == prize) - turned[..at].count(each => each == prize)
    count = count.mul(nat(choices))
  }

  count
}

fn orders(cards: Int) -> Nat {
  var count = nat(1)
  for card in 1..=cards { count = count.mul(nat(card)) }
  count
}

// Whether `count` shuffles are no more than this many millionths of them all.
pub fn Game.is_at_most(self, count: Nat, millionths: Int) -> Bool {
  count.mul(nat(million)).compare(@shuffles().mul(nat(millionths))) <= 0
}

pub fn Game.is_within_limit(self, courses: Courses) -> Bool {
  @is_at_most(how_often(courses, course => course.is_loss()), @limit)
}

pub fn Game.is_affordable(self, seed: Int) -> Bool { @is_within_limit(@courses(seed)) }

// Whether each seed is affordable, up to the most that a season could take.
pub fn Game.try_every_seed(self) -> List<Bool> {
  busiest = @tiers.map(((_, weekly)) => weekly).max() else panic("the takings have a row")
  List.filled_by(busiest * @final_week + 1, seed => @is_affordable(seed))
}

// What's suggested, if this is the largest affordable seed.
pub fn Game.suggestion(self, largest: Int) -> Int {
  multiple = @round_to else return largest
  for count in reverse 1..largest / multiple + 1 {
    if @is_affordable(count * multiple) { return count * multiple }
  }

  largest
}

// Whether this is the mean of the proceeds, to half a cent.
pub fn Game.is_average(self, courses: Courses, seed: Int, cents: Int) -> Bool {
  var error = big.Integer.from_int(0)
  for course, shuffles in courses {
    error = error.add(shuffles.to_integer().mul_int(course.proceeds(seed) - cents))
  }

  error.mul_int(2).magnitude.compare(@shuffles()) <= 0
}

// Whether this is the most that no more than `millionths` of the shuffles fall short of.
pub fn Game.is_percentile(self, courses: Courses, seed: Int, cents: Int, millionths: Int) -> Bool {
  @is_at_most(how_often(courses, course => course.proceeds(seed) < cents), millionths)
    and not @is_at_most(how_often(courses, course => course.proceeds(seed) <= cents), millionths)
}

// A season that's still going, with the number of cards left in each pile.
data Position { course: Course, left: List<Int> }

// Turns one card at a time. Shuffles that reach the same position are followed together from there,
// which is what lets this play a whole deck. It always starts from the whole deck, and drops each
// shuffle that doesn't go as the played weeks did.
pub fn Game.courses(self, seed: Int) -> Courses {
  piles = @consolation + [Pile { cards: @blanks, prize: 0 }]
  opening = Course { jackpot: seed, expenses: @setup }
  var going = Map<Position, Nat>(), ended = Map<Course, Nat>()
  going[Position { course: opening, left: piles.map(pile => pile.cards) }] = orders(@cards())
  while not going.is_empty() {
    for position, shuffles in replace(edit going, Map()) {
      Position { course, left } = position
      now = if course.week < @final_week { @next_week(course) } else { course }
      night = @played.get(course.week)
      if night is some(over) and over.draw is none {
        add_to(edit going, Position { course: now, left }, shuffles)
        continue
      }

      // Each card that's left is as likely as any other to be next.
      per_card = shuffles.div_rem(nat(@jackpot_cards + left.sum()))?.quotient
        else panic("a jackpot card is left")
      if night is none { add_to(edit ended, now, per_card.mul(nat(@jackpot_cards))) }
      for at, pile in piles {
        if left[at] == 0 { continue }
        if night?.draw is some(draw) and draw.prize != pile.prize { continue }
        var next = Position { course: now, left }
        next.course.consolation_prizes += pile.prize
        next.left[at] -= 1
        add_to(edit going, next, per_card.mul(nat(left[at])))
      }
    }
  }

  ended
}

fn add_to<K: Key + Copy>(edit counts: Map<K, Nat>, take key: K, more: Nat) {
  from key

  edit count = counts.get_or_insert(key, Nat.zero())
  count = count.add(more)
}

pub fn Game.expected_takings(self, jackpot: Int) -> Int {
  var takings = 0
  for (from, weekly) in @tiers {
    if jackpot >= from { takings = weekly }
  }

  takings
}

// The course that the season took in this many of its played weeks.
pub fn Game.so_far(self, seed: Int, weeks: Int) -> Course {
  var course = Course { jackpot: seed, expenses: @setup }
  for night in @played[..weeks] {
    course = @next_week(course)
    course.consolation_prizes += night.draw?.prize else 0
  }

  course
}

fn Game.next_week(self, course: Course) -> Course {
  night = @played.get(course.week)
    else return @sell_tickets(course, @expected_takings(course.jackpot), @weekly)
  draw = night.draw else return Course {
    ..course,
    week: course.week + 1,
    expenses: course.expenses + (night.expenses else 0),
  }

  @sell_tickets(course, draw.takings, night.expenses else @weekly)
}

fn Game.sell_tickets(self, course: Course, takings: Int, expenses: Int) -> Course {
  Course {
    ..course,
    week: course.week + 1,
    takings: course.takings + takings,
    jackpot: course.jackpot + takings * @to_jackpot / million,
    raffle_prizes: course.raffle_prizes + takings * @to_winner / million,
    expenses: course.expenses + expenses + takings * @fee / million,
  }
}
