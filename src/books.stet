// Follows the money from week to week. Consolation prizes come out of the charity's share, so the
// jackpot and the takings of a week are the same on every course that reaches it.
import ./money { Amount, Money, Percent, share }
import ./plan { Entry, Plan, Tier, Tiers }

// The season's totals so far. The jackpot counts as a prize, since it's always won in the end.
pub type Books {
  pub readonly seed: Money,
  pub readonly takings: Money = 0,
  pub readonly jackpot: Money,
  pub readonly raffle_prizes: Money = 0,
  pub readonly consolation_prizes: Money = 0,
  pub readonly expenses: Money,
  pub readonly proceeds: Money,
}
  // Takings and seed money equal prizes, expenses and proceeds, to the cent.
  claim @takings + @seed == @jackpot + @raffle_prizes + @consolation_prizes + @expenses + @proceeds

  // The winner never gets less than the opening jackpot, and the books aren't balanced by a
  // negative cost, or by sharing out money that was never taken.
  claim 0 <= @seed <= @jackpot
  claim @raffle_prizes >= 0 and @consolation_prizes >= 0 and @expenses >= 0
  claim @jackpot + @raffle_prizes <= @seed + @takings

pub fn Books.with_consolation(self, prizes: Money) -> Books {
  require prizes >= 0

  Books { ..self, consolation_prizes: @consolation_prizes + prizes, proceeds: @proceeds - prizes }
}

fn Books.after_planned(self, plan: Plan) -> Books {
  @after_week(plan, tier_for(plan.takings, @jackpot).weekly, plan.expenses.weekly)
}

fn Books.after_played(self, plan: Plan, entry: Entry) -> Books {
  usual_cost: Amount = if entry.called_off { 0 } else { plan.expenses.weekly }
  @after_week(plan, entry.taken(), entry.expenses else usual_cost)
    .with_consolation(entry.card_paid())
}

// `cost` is the week's expenses, before the fee.
fn Books.after_week(self, plan: Plan, takings: Amount, cost: Amount) -> Books {
  to_jackpot = share(takings, plan.shares.jackpot_percent)
  raffle_prize = share(takings, plan.shares.raffle_winner_percent)
  expenses = cost + share(takings, plan.shares.fee_percent)
  Books {
    ..self,
    takings: @takings + takings,
    jackpot: @jackpot + to_jackpot,
    raffle_prizes: @raffle_prizes + raffle_prize,
    expenses: @expenses + expenses,
    proceeds: @proceeds + takings - to_jackpot - raffle_prize - expenses,
  }
}

// The books after each week that the season can reach, before any consolation prizes that are still
// to come. Week 0 is the opening.
pub fn weekly_books(plan: Plan, seed: Money) -> List<Books> {
  require seed >= 0
  claim result.size == plan.longest_season() + 1
  claim follows_plan(result, plan, seed)

  setup = plan.expenses.setup
  var weeks: List<Books> = [Books { seed, jackpot: seed, expenses: setup, proceeds: -setup }]
  for week in 0..plan.longest_season() {
    weeks.push(
      if plan.played.get(week) is some(entry) {
        weeks[week].after_played(plan, entry)
      } else {
        weeks[week].after_planned(plan)
      }
    )
  }

  weeks
}

pub fn tier_for(tiers: Tiers, jackpot: Money) -> Tier {
  require jackpot >= 0
  claim result == tier_at(tiers, jackpot)

  // It's the row for the largest listed size that the jackpot has reached.
  claim tiers.has(result) and result.from_jackpot <= jackpot
  claim every tier in tiers {
    tier.from_jackpot <= result.from_jackpot or tier.from_jackpot > jackpot
  }

  tiers[tiers.partition_point(tier => tier.from_jackpot <= jackpot) - 1]
}

// The same rules as formulas, for claims.

pub spec fn tier_at(tiers: Tiers, jackpot: Money) -> Tier {
  tiers[tiers.find_last_where(tier => tier.from_jackpot <= jackpot) else 0]
}

// What a week takes, if it starts with this jackpot.
pub spec fn takings_in(plan: Plan, week: Int, jackpot: Money) -> Amount {
  entry = plan.played.get(week - 1) else return tier_at(plan.takings, jackpot).weekly
  entry.takings else 0
}

// A week's expenses, before the fee.
pub spec fn cost_in(plan: Plan, week: Int) -> Amount {
  entry = plan.played.get(week - 1) else return plan.expenses.weekly
  if entry.expenses is some(spent) { return spent }
  if entry.called_off { 0 } else { plan.expenses.weekly }
}

// What a week's card is known to have paid.
pub spec fn prize_in(plan: Plan, week: Int) -> Amount {
  entry = plan.played.get(week - 1) else return 0
  entry.prize else 0
}

pub spec fn jackpot_after(plan: Plan, seed: Money, weeks: Int) -> Money {
  if weeks <= 0 { return seed }
  carried = jackpot_after(plan, seed, weeks - 1)
  carried + share(takings_in(plan, weeks, carried), plan.shares.jackpot_percent)
}

// The played weeks' consolation prizes are taken off, but none that are still to come.
pub spec fn proceeds_after(plan: Plan, seed: Money, weeks: Int) -> Money {
  if weeks <= 0 { return -plan.expenses.setup }
  takings = takings_in(plan, weeks, jackpot_after(plan, seed, weeks - 1))
  proceeds_after(plan, seed, weeks - 1)
    + kept_from(plan, takings)
    - cost_in(plan, weeks)
    - prize_in(plan, weeks)
}

pub spec fn kept_from(plan: Plan, takings: Amount) -> Money {
  takings
    - share(takings, plan.shares.jackpot_percent)
    - share(takings, plan.shares.raffle_winner_percent)
    - share(takings, plan.shares.fee_percent)
}

// What `percent` of each week's takings comes to over these weeks.
pub spec fn shares_after(plan: Plan, seed: Money, weeks: Int, percent: Percent) -> Money {
  if weeks <= 0 { return 0 }
  takings = takings_in(plan, weeks, jackpot_after(plan, seed, weeks - 1))
  shares_after(plan, seed, weeks - 1, percent) + share(takings, percent)
}

pub spec fn costs_after(plan: Plan, weeks: Int) -> Money {
  if weeks <= 0 { 0 } else { costs_after(plan, weeks - 1) + cost_in(plan, weeks) }
}

pub spec fn prizes_after(plan: Plan, weeks: Int) -> Money {
  if weeks <= 0 { 0 } else { prizes_after(plan, weeks - 1) + prize_in(plan, weeks) }
}

// Every line is what the plan says for a course of this many weeks, whatever consolation it paid.
pub spec fn are_books_after(books: Books, plan: Plan, seed: Money, weeks: Int) -> Bool {
  fees = shares_after(plan, seed, weeks, plan.shares.fee_percent)
  later_prizes = books.consolation_prizes - prizes_after(plan, weeks)
  books.seed == seed
    and books.takings == shares_after(plan, seed, weeks, 100)
    and books.jackpot == jackpot_after(plan, seed, weeks)
    and books.raffle_prizes == shares_after(plan, seed, weeks, plan.shares.raffle_winner_percent)
    and books.expenses == plan.expenses.setup + costs_after(plan, weeks) + fees
    and books.proceeds == proceeds_after(plan, seed, weeks) - later_prizes
}

pub spec fn follows_plan(weeks: [Books], plan: Plan, seed: Money) -> Bool {
  every week in 0..weeks.size {
    are_books_after(weeks[week], plan, seed, week)
      and weeks[week].consolation_prizes == prizes_after(plan, week)
  }
}
