// The games that tests draw or write by hand, and the plans that give them to the program. Amounts
// are in cents, and percentages in millionths.
import time
import ./model { Draw, Game, Night, Pile, million }
import ./plan { Plan }

// A game that's written by hand says how it differs from this one, in which the charity keeps $50 a
// week, and the season may last until the last of four cards.
pub const plain_game = Game {
  jackpot_cards: 1,
  blanks: 3,
  consolation: [],
  final_week: 4,
  to_jackpot: 500_000,
  to_winner: 0,
  fee: 0,
  setup: 0,
  weekly: 0,
  tiers: [(0, 100_00)],
  limit: 500_000,
  first_date: time.Date { year: 2027, month: 3, day: 5 },
}

// A game with expenses and a crowd that grows, for playing weeks in.
pub const thirteen_cards = Game {
  ..plain_game,
  blanks: 10,
  consolation: [Pile { cards: 2, prize: 20_00 }],
  final_week: 6,
  fee: 25_000,
  setup: 40_00,
  weekly: 10_00,
  tiers: [(0, 200_00), (300_00, 400_00)],
  limit: 100_000,
}

pub type Cents = Int where 0 <= it <= 12
pub type Takings = Int where 0 <= it <= 40
pub type Few = Int where 0 <= it <= 2
pub type OneOrTwo = Int where 1 <= it <= 2
pub type OneToFour = Int where 1 <= it <= 4
pub type Week = Int where 1 <= it <= 8
pub type Share = Int where 0 <= it <= 100
pub type Limit = Int where 0 <= it <= 99
pub type Decimals = Int where 1 <= it <= 9999
pub type Prizes = List<(OneToFour?, Cents)> where it.size <= 4
pub type LaterTiers = List<(Cents, Takings)> where it.size <= 4

// Amounts are a few cents, so that ties, rounding and the edges of tiers come up often.
pub data SmallGame {
  jackpot_cards: OneOrTwo,
  blanks: Few,
  prizes: Prizes,  // Each kind's cards, which is often just one, and its prize.
  final_week: Week,
  cuts: [(Share, Decimals?); 3],  // Where 100% is cut into the three shares and the charity's.
  setup: Cents,
  weekly: Few,
  first_takings: Takings,
  later_tiers: LaterTiers,  // Each row's gap from the one before, and its takings.
  limit: (Limit, Decimals?),
}

pub fn SmallGame.game(self) -> Game {
  cuts = @cuts.map(((percent, decimals)) => millionths(percent, decimals)).sorted()
  Game {
    jackpot_cards: @jackpot_cards,
    blanks: @blanks,
    consolation: @prizes.map(((cards, prize)) => Pile { cards: cards else 1, prize }),
    final_week: @final_week,
    to_jackpot: cuts[1] - cuts[0],
    to_winner: cuts[2] - cuts[1],
    fee: cuts[0],
    setup: @setup,
    weekly: @weekly,
    tiers: tiers(@first_takings, @later_tiers.map(((gap, takings)) => (Int(gap), Int(takings)))),
    limit: millionths(@limit.0, @limit.1),
  }
}

pub type FewWeeks = Int where 1 <= it <= 3
pub type Steps = List<(Cents, Cents)> where 3 <= it.size <= 8

// A game whose affordable jackpots often have gaps, which a SmallGame's seldom do. Each row's crowd
// repays, in one week, within a few cents of the jackpot that it comes for.
pub data PatchyGame {
  blanks: Few,
  prize: Cents,
  final_week: FewWeeks,
  fee: MinorShare,
  steps: Steps,  // Each row's gap from the one before, and how well it does.
  limit: Limit,
}

pub fn PatchyGame.game(self) -> Game {
  var rows = List<(Int, Int)>(), from = 0
  for (gap, more) in @steps {
    rows.push((from, 2 * max(from + more - 3, 0)))
    from += gap + 2
  }

  Game {
    jackpot_cards: 1,
    blanks: @blanks,
    consolation: [Pile { cards: 1, prize: @prize }],
    final_week: @final_week,
    to_jackpot: 500_000,
    to_winner: 0,
    fee: @fee,
    setup: 0,
    weekly: 0,
    tiers: rows,
    limit: millionths(@limit, none),
  }
}

pub type FullDeck = Int where 52 <= it <= 54
pub type Prize = Int where 1_00 <= it <= 500_00
pub type Kinds = List<(OneToFour, Prize)> where 1 <= it.size <= 3
pub type ClubWeek = Int where 1 <= it <= 60
pub type JackpotShare = Int where 200_000 <= it <= 600_000
pub type MinorShare = Int where 0 <= it <= 125_000
pub type Cost = Int where 0 <= it <= 100_00
pub type ClubSum = Int where 200_00 <= it <= 5000_00
pub type ClubTiers = List<(ClubSum, ClubSum)> where it.size <= 5
pub type ClubLimit = Int where 0 <= it <= 500_000

// A season of the size that a club would run, with amounts in cents and shares in millionths.
pub data ClubGame {
  cards: FullDeck,
  jackpot_cards: OneToFour,
  kinds: Kinds,
  final_week: ClubWeek,
  to_jackpot: JackpotShare,
  to_winner: MinorShare,
  fee: MinorShare,
  setup: Prize,
  weekly: Cost,
  first_takings: ClubSum,
  later_tiers: ClubTiers,
  limit: ClubLimit,
}

pub fn ClubGame.game(self) -> Game {
  consolation = @kinds.map(((cards, prize)) => Pile { cards, prize })
  Game {
    jackpot_cards: @jackpot_cards,
    blanks: @cards - @jackpot_cards - consolation.sum(pile => pile.cards),
    consolation,
    final_week: @final_week,
    to_jackpot: @to_jackpot,
    to_winner: @to_winner,
    fee: @fee,
    setup: @setup,
    weekly: @weekly,
    tiers: tiers(@first_takings, @later_tiers.map(((gap, takings)) => (Int(gap), Int(takings)))),
    limit: @limit,
  }
}

// A week to play. `card` picks one of the losing cards that are left, and is none for no draw.
pub data Turn { card: Size?, takings: Takings, expenses: Cents? }

pub type Turns = List<Turn> where 1 <= it.size <= 8

// Plays as many of these weeks as come before the final one, with amounts in units of `cents`. A
// week is called off if no losing card is left.
pub fn played_on(take game: Game, turns: [Turn], cents: Int = 1) -> Game {
  var left = game.prizes()
  for turn in turns.first_items(game.final_week - 1) {
    var night = Night { draw: none, expenses: turn.expenses.map(spent => spent * cents) }
    if turn.card is some(card) and not left.is_empty() {
      prize = left.remove(left.size - 1 - card % left.size)
      night.draw = Draw { takings: turn.takings * cents, prize }
    }

    game.played.push(night)
  }

  game
}

fn millionths(percent: Int, decimals: Decimals?) -> Int {
  min(percent * 10_000 + (decimals else 0), million)
}

fn tiers(first_takings: Int, later: [(Int, Int)]) -> List<(Int, Int)> {
  var rows: List<(Int, Int)> = [(0, first_takings)], from = 0
  for (gap, takings) in later {
    from += gap + 1
    rows.push((from, takings))
  }

  rows
}

// The game as the program would read it.
pub fn plan_for(game: Game, opening_jackpot: Int? = none, entries: [Str] = []) -> Plan {
  Plan.parse(json_for(game, opening_jackpot, entries))
}

// The game as a treasurer would write it. `entries` are further played weeks, which are given as
// JSON so that they can hold mistakes.
pub fn json_for(game: Game, opening_jackpot: Int? = none, entries: [Str] = []) -> Text {
  kinds =
    game.consolation.map(pile => "\{\"cards\": {pile.cards}, \"prize\": {amount(pile.prize)}}")
  rows = game.tiers.map(
    ((from, weekly)) => "\{\"from_jackpot\": {amount(from)}, \"weekly\": {amount(weekly)}}"
  )
  opening = if opening_jackpot is some(seed) { "\"opening_jackpot\": {amount(seed)}," } else { "" }
  rounding = game.round_to.map(unit => "\"round_suggestion_to\": {amount(unit)},") else ""
  played = game.played.map(night => entry_for(night)) + entries.map(entry => copy entry)
  """
    \{
      "deck": \{
        "cards": {game.cards()},
        "jackpot_cards": {game.jackpot_cards},
        "consolation": [{kinds.join(", ")}]
      },
      "dates": \{ "first": "{game.date_of(1)}", "final": "{game.date_of(game.final_week)}" },
      "shares": \{
        "jackpot_percent": {percentage(game.to_jackpot)},
        "raffle_winner_percent": {percentage(game.to_winner)},
        "fee_percent": {percentage(game.fee)}
      },
      "expenses": \{ "setup": {amount(game.setup)}, "weekly": {amount(game.weekly)} },
      "takings": [{rows.join(", ")}],
      {opening}
      {rounding}
      "played": [{played.join(", ")}],
      "loss_limit_percent": {percentage(game.limit)}
    }
    """
}

fn entry_for(night: Night) -> Text {
  var fields = List<Text>()
  if night.draw is some(draw) {
    fields.push("\"takings\": {amount(draw.takings)}")
    if draw.prize > 0 { fields.push("\"prize\": {amount(draw.prize)}") }
  } else {
    fields.push(`"called_off": true`)
  }

  if night.expenses is some(spent) { fields.push("\"expenses\": {amount(spent)}") }
  "\{{fields.join(", ")}}"
}

fn amount(cents: Int) -> Text { "{cents / 100}.{(cents % 100).zero_pad(2)}" }

pub fn percentage(millionths: Int) -> Text {
  "{millionths / 10_000}.{(millionths % 10_000).zero_pad(4)}".without_trailing_zeros()
}
