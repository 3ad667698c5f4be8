// Checks the weeks that have been played, and takes their cards out of the deck.
import ./money { Amount, Money, dollars }
import ./plan { Cards, Plan }
import ./shuffles { are_same_cards, beginnings, rest_is_shuffled, shuffles_over, turn_after }

pub type Mistake = no_opening_jackpot | in_week(week: Int, Fault)

pub type Fault = too_late | no_takings | called_off_takings | called_off_prize | no_card(Amount)

// The cards that are still face down. It fails with the earliest mistake, if there is one.
pub fn check_played(plan: Plan) -> Cards {
  claim succeeds == is_playable(plan)
  claim if succeeds { result == cards_left(plan) }
  claim (fails Mistake.no_opening_jackpot)
    == (plan.played.size > 0 and plan.opening_jackpot is none)
  claim if fails Mistake.in_week(week, _) {
    not could_happen(plan, week) and every earlier in 1..week { could_happen(plan, earlier) }
  }

  if not plan.played.is_empty() and plan.opening_jackpot is none { fail Mistake.no_opening_jackpot }

  var prizes = plan.deck.prizes()
  for at, entry in plan.played {
    invariant prizes == prizes_left(plan, at)

    week = at + 1
    if week >= plan.dates.final_week() { fail Mistake.in_week(week, :too_late) }
    if entry.called_off {
      if entry.takings is not none { fail Mistake.in_week(week, :called_off_takings) }
      if entry.prize is not none { fail Mistake.in_week(week, :called_off_prize) }
    } else {
      if entry.takings is none { fail Mistake.in_week(week, :no_takings) }
      paid = entry.card_paid()
      prizes.remove(prizes.find(paid) else fail Mistake.in_week(week, :no_card(paid)))
    }
  }

  Cards { jackpot_cards: plan.deck.jackpot_cards, prizes }
}

pub fn Mistake.message(self) -> Text {
  match self {
    :no_opening_jackpot => "opening_jackpot: is needed once weeks have been played"
    :in_week(week, fault) => "played: week {week} {fault.message()}"
  }
}

fn Fault.message(self) -> Text {
  match self {
    :too_late => "can't be entered, since it's the final week, and that night ends the season"
    :no_takings => "needs its takings, unless it was called off"
    :called_off_takings => "was called off, so it can't have takings"
    :called_off_prize => "was called off, so it can't have a prize"
    :no_card(prize) => "turns a losing card that pays {dollars(prize)}, but the deck has none left"
  }
}

// The same rules as formulas, for claims.

pub spec fn is_playable(plan: Plan) -> Bool {
  (plan.played.is_empty() or plan.opening_jackpot is not none)
    and every week in 1..plan.played.size + 1 { could_happen(plan, week) }
}

pub spec fn could_happen(plan: Plan, week: Int) -> Bool {
  entry = plan.played.get(week - 1) else return true
  week < plan.dates.final_week()
    and if entry.called_off {
      entry.takings is none and entry.prize is none
    } else {
      entry.takings is not none and prizes_left(plan, week - 1).has(entry.prize else 0)
    }
}

pub spec fn cards_left(plan: Plan) -> Cards {
  Cards { jackpot_cards: plan.deck.jackpot_cards, prizes: prizes_left(plan, plan.played.size) }
}

// What the losing cards pay that are still face down after this many of the played weeks.
pub spec fn prizes_left(plan: Plan, weeks: Int) -> [Amount] {
  claim result.size <= plan.deck.losing_cards()

  if weeks <= 0 { return plan.deck.prizes() }
  before = prizes_left(plan, weeks - 1)
  entry = plan.played.get(weeks - 1) else return before
  if not entry.called_off and before.find(entry.prize else 0) is some(at) {
    before.without(at)
  } else {
    before
  }
}

// Each drawn week has taken just one card out of the deck, and a called-off week has taken none.
pub proof fn one_card_a_draw(plan: Plan, weeks: Int) {
  require is_playable(plan), 0 <= weeks <= plan.played.size
  claim prizes_left(plan, weeks).size
    == plan.deck.losing_cards() - weeks + plan.played[..weeks].count(entry => entry.called_off)

  if weeks > 0 { one_card_a_draw(plan, weeks - 1) }
}

// What the cards paid that were turned in this many of the played weeks.
pub spec fn turned(plan: Plan, weeks: Int) -> [Amount] {
  if weeks <= 0 { return [] }
  before = turned(plan, weeks - 1)
  entry = plan.played.get(weeks - 1) else return before
  if entry.called_off { before } else { before + [entry.prize else 0] }
}

// No card returns, or goes missing: those that were turned and those that are left make up the
// deck.
pub proof fn no_card_returns(plan: Plan, weeks: Int) {
  require is_playable(plan), 0 <= weeks <= plan.played.size
  claim are_same_cards(plan.deck.prizes(), turned(plan, weeks) + prizes_left(plan, weeks))

  if weeks > 0 { no_card_returns(plan, weeks - 1) }
}

// The forecast counts just the shuffles of the whole deck that begin with the cards that were
// entered. Each order of the cards left stands for equally many of those, so the odds are the same.
pub proof fn begins_as_entered(plan: Plan, misses: Int, amount: Money) {
  require is_playable(plan), misses >= 0

  spec entered = turned(plan, plan.played.size)
  spec left = cards_left(plan)
  claim turn_after(plan.deck.prizes(), plan.deck.jackpot_cards, entered, misses, amount)
    == beginnings(entered, left.prizes) * shuffles_over(left, misses, amount)

  no_card_returns(plan, plan.played.size)
  rest_is_shuffled(plan.deck.prizes(), entered, left, misses, amount)
}
