// A slow model, written from the spec's words, that plays out a small season card by card. It works
// in plain cents, and uses nothing of the program's but the plan's types.
import time
import ./money { Money, Points }
import ./plan { Consolation, Dates, Deck, Expenses, Plan, Shares, Tier }

// Amounts are a few cents, so that ties, rounding and the edges of tiers come up often.
pub type Cents = Int where 0 <= it <= 12
pub type Takings = Int where 0 <= it <= 40
pub type Few = Int where 0 <= it <= 2
pub type OneOrTwo = Int where 1 <= it <= 2
pub type Week = Int where 1 <= it <= 8
pub type Share = Int where 0 <= it <= 100
pub type Limit = Int where 0 <= it <= 99
pub type Prizes = List<Cents> where it.size <= 4
pub type LaterTiers = List<(Cents, Takings)> where it.size <= 4

pub data Game {
  jackpot_cards: OneOrTwo,
  blanks: Few,
  prizes: Prizes,
  final_week: Week,
  cuts: [Share; 3],  // Where 100% is cut into the three shares and the charity's.
  setup: Cents,
  weekly: Few,
  first_takings: Takings,
  later_tiers: LaterTiers,  // Each row's gap from the one before, and its takings.
  limit: Limit,
}

// This course happens once in `one_in` seasons.
pub data Course {
  one_in: Int = 1,
  week: Int = 0,
  takings: Int = 0,
  jackpot: Int,
  other_prizes: Int = 0,
  expenses: Int,
}

// 8!, which every course's `one_in` divides.
pub const seasons = 40_320

pub fn Course.proceeds(self, seed: Int) -> Int {
  @takings + seed - @jackpot - @other_prizes - @expenses
}

pub fn Course.is_loss(self) -> Bool { @jackpot + @other_prizes + @expenses > @takings }

// How many of `seasons` take a course that passes the test.
pub fn how_often(courses: [Course], passes: fn(Course) -> Bool) -> Int {
  courses.sum(course => if passes(course) { seasons / course.one_in } else { 0 })
}

pub fn Game.courses(self, seed: Int) -> List<Course> {
  var courses = List<Course>()
  losing_cards = @prizes.map(prize => Int(prize)) + List.filled(@blanks, 0)
  @turn_card(Course { jackpot: seed, expenses: @setup }, losing_cards, edit courses)
  courses
}

fn Game.turn_card(self, so_far: Course, losing_cards: [Int], edit courses: List<Course>) {
  now = if so_far.week < @final_week { @sell_tickets(so_far) } else { so_far }
  one_in = now.one_in * (losing_cards.size + @jackpot_cards)
  for _ in 0..@jackpot_cards { courses.push(Course { ..now, one_in }) }
  for at, prize in losing_cards {
    missed = Course { ..now, one_in, other_prizes: now.other_prizes + prize }
    @turn_card(missed, losing_cards[..at] + losing_cards[at + 1..], edit courses)
  }
}

fn Game.sell_tickets(self, course: Course) -> Course {
  var takings = 0
  for (from, weekly) in @tiers() {
    if course.jackpot >= from { takings = weekly }
  }

  (to_jackpot, to_winner, fee) = @percents()
  Course {
    ..course,
    week: course.week + 1,
    takings: course.takings + takings,
    jackpot: course.jackpot + takings * to_jackpot / 100,
    other_prizes: course.other_prizes + takings * to_winner / 100,
    expenses: course.expenses + @weekly + takings * fee / 100,
  }
}

fn Game.tiers(self) -> List<(Int, Int)> {
  var tiers: List<(Int, Int)> = [(0, @first_takings)], from = 0
  for (gap, takings) in @later_tiers {
    from += gap + 1
    tiers.push((from, takings))
  }

  tiers
}

fn Game.percents(self) -> (Int, Int, Int) {
  cuts = @cuts.sorted()
  (cuts[1] - cuts[0], cuts[2] - cuts[1], cuts[0])
}

// The same game, as the program takes it.
pub fn Game.plan(self) -> Plan {
  first = time.Date { year: 2028, month: 2, day: 1 }
  (to_jackpot, to_winner, fee) = @percents()
  Plan {
    deck: Deck {
      cards: @jackpot_cards + @blanks + @prizes.size,
      jackpot_cards: @jackpot_cards,
      consolation: @prizes.map(prize => Consolation { cards: 1, prize: Money.units(prize) }),
    },
    dates: Dates {
      first,
      final: first.plus_days(7 * (@final_week - 1)) else panic("it's in 2028"),
    },
    shares: Shares {
      jackpot_percent: Points(to_jackpot),
      raffle_winner_percent: Points(to_winner),
      fee_percent: Points(fee),
    },
    expenses: Expenses { setup: Money.units(@setup), weekly: Money.units(@weekly) },
    takings: @tiers().map(((from, weekly)) => {
      Tier { from_jackpot: Money.units(from), weekly: Money.units(weekly) }
    }),
    opening_jackpot: none,
    loss_limit_percent: Points(@limit),
  }
}
