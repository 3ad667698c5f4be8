// What the treasurer supplies. Each type's rules are tested as the plan is read.
import json { Json }
import time
import ./money { Amount, Money, Percent, Points, cent, max_amount }

pub const max_cards = 1000

pub type CardCount = Int where 1 <= it <= max_cards

pub data Plan {
  deck: Deck,
  dates: Dates,
  shares: Shares,
  expenses: Expenses = Expenses {},
  takings: Tiers,
  opening_jackpot: Amount?,
  round_suggestion_to: RoundingUnit? = none,
  loss_limit_percent: LossLimit,
  played: Played = [],
}

pub Plan is Json

pub type RoundingUnit = Money where cent <= it <= max_amount, "must be from 0.01 to a trillion"

// With a limit of 100%, every opening jackpot would be affordable, and none the largest.
pub type LossLimit = Points where 0 <= it < 100, "must be at least 0 and less than 100"

// `cards` is the whole deck. Those that are neither jackpot nor consolation cards pay nothing.
pub data Deck {
  cards: CardCount,
  jackpot_cards: CardCount = 1,
  consolation: List<Consolation> = [],
}
  where jackpot_cards + consolation.sum(kind => kind.cards) <= cards,
    "has more jackpot and consolation cards than cards"

pub data Consolation { cards: CardCount, prize: Amount }

// The cards that are face down. `prizes` has what each losing card pays.
pub data Cards { jackpot_cards: CardCount, prizes: List<Amount> }
  where jackpot_cards + prizes.size <= max_cards

pub data Dates { first: time.Date, final: time.Date }
  where time.days_between(first, final) >= 0, "the final date is before the first",
    time.days_between(first, final) % 7 == 0,
    "the final date must be on the same day of the week as the first"

// How each week's takings are split. The charity keeps the rest.
pub data Shares {
  jackpot_percent: Percent,
  raffle_winner_percent: Percent = 0,
  fee_percent: Percent = 0,
} where jackpot_percent + raffle_winner_percent + fee_percent <= 100, "add up to more than 100%"

pub data Expenses { setup: Amount = 0, weekly: Amount = 0 }

// A week takes `weekly` if the jackpot that it starts with is from here up to the next tier.
pub data Tier { from_jackpot: Amount, weekly: Amount }

pub type Tiers = List<Tier>
  where it.size > 0 and it[0].from_jackpot == 0, "must begin with a row whose from_jackpot is 0",
    every i in 1..it.size { it[i - 1].from_jackpot < it[i].from_jackpot },
    "each row's from_jackpot must be larger than the one before"

// A week that's over, and that nobody won. ./played checks that it could have happened.
pub data Entry {
  takings: Amount? = none,
  prize: Amount? = none,
  expenses: Amount? = none,
  called_off: Bool = false,
}

// Called-off weeks use no cards, so the deck doesn't limit what they cost. This leaves just enough
// of 64 bits for the rest of the longest season.
const max_entered_expenses: Money = 90_000 * max_amount

// There's an entry for each week from the first.
pub type Played = List<Entry>
  where it.sum(entry => i128((entry.expenses else 0).units)) <= max_entered_expenses.units,
    "the expenses add up to more than $90 quadrillion, which is too much to count"

pub fn Plan.parse(source: [u8]) -> Plan { json.decode_strict<Plan>(source) }

// The most cards that can be turned without finding a jackpot card.
pub fn Deck.losing_cards(self) -> Int { @cards - @jackpot_cards }

pub fn Deck.consolation_cards(self) -> Int { @consolation.sum(kind => kind.cards) }

// What each losing card pays.
pub fn Deck.prizes(self) -> List<Amount> {
  claim never panics
  claim terminates
  claim result.size == @losing_cards()
  claim every prize: Amount {
    if prize > 0 {
      result.count_of(prize)
        == @consolation.sum(kind => if kind.prize == prize { kind.cards } else { 0 })
    }
  }

  blanks = @losing_cards() - @consolation_cards()
  var prizes = List.filled(blanks, Amount(0))
  for at, kind in @consolation {
    invariant prizes.size == blanks + @consolation[..at].sum(each => each.cards) <= max_cards

    prizes.grow_by(kind.cards, kind.prize)
  }

  prizes
}

pub fn Cards.size(self) -> Int { @jackpot_cards + @prizes.size }

pub fn Cards.losing_cards(self) -> Int { @prizes.size }

pub fn Entry.taken(self) -> Amount { @takings else 0 }

pub fn Entry.card_paid(self) -> Amount { @prize else 0 }

// The week of the final date. Weeks are numbered from 1.
pub fn Dates.final_week(self) -> Int {
  claim result >= 1

  // A draw each week from the first date lands on the final date in just this week.
  claim @first.plus_days(7 * (result - 1)) == @final

  time.days_between(@first, @final) / 7 + 1
}

pub fn Dates.of_week(self, week: Int) -> time.Date {
  require 1 <= week <= @final_week()
  claim time.days_between(@first, result) == 7 * (week - 1)
  claim time.days_between(result, @final) >= 0

  @first.plus_days(7 * (week - 1)) else panic("a day between two dates is a date")
}

pub fn Plan.next_week(self) -> Int { @played.size + 1 }

// The week that the season ends in, if this many more cards are turned before a jackpot card. One
// is turned each week until the final one, when the drawing goes on.
pub fn Plan.ending_week(self, misses: Size) -> Int {
  claim 1 <= result <= @dates.final_week()

  min(@next_week() + misses, @dates.final_week())
}

// The most weeks that the season can last. It stops short of the final week if the deck runs out of
// losing cards first. Each week that was called off makes them last a week longer.
pub fn Plan.longest_season(self) -> Int {
  min(@deck.losing_cards() + @played.count(entry => entry.called_off) + 1, @dates.final_week())
}
