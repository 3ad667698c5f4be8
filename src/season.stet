// A plan with its shuffles counted, which is all that doesn't depend on the opening jackpot.
import big { Nat }
import ./chance { Chance }
import ./money { Money }
import ./plan { Cards, Plan }
import ./played { cards_left, check_played, is_playable, one_card_a_draw }
import ./shuffles { Shuffles, factorial, shuffles_over }

// Counting the remaining shuffles is the slow part, so one Season serves every opening jackpot.
pub type Season { pub readonly plan: Plan, pub readonly shuffles: Shuffles }
  claim @shuffles.deck == cards_left(@plan)
  claim @plan.next_week() <= @plan.longest_season() == longest_season_formula(@plan)

pub fn Season.new(plan: Plan) -> Season {
  claim succeeds == is_playable(plan)
  claim if succeeds { result.plan == plan }

  cards = check_played(plan)
  proof one_card_a_draw(plan, plan.played.size)
  Season { plan, shuffles: Shuffles(cards) }
}

pub fn Season.cards_left(self) -> read Cards { @shuffles.deck }

// The chance that the consolation prizes come to more than the ending week has to spare.
pub fn Season.chance_of_overpaying(self, to_spare: [Money]) -> Chance {
  require to_spare.size == @plan.longest_season() + 1
  claim result.ways.value() == shuffles_overpaying(@plan, to_spare)
  claim result.out_of.value() == factorial(cards_left(@plan).size())

  var count = Nat.zero()
  for misses in 0..@shuffles.deck.losing_cards() + 1 {
    invariant count.value() == range_list(0, misses).sum(n => overpaying(@plan, to_spare, n))

    count = count.add(@shuffles.count_over(misses, to_spare[@plan.ending_week(misses)]))
  }

  @shuffles.chance_of(count)
}

// The same rules as formulas, for claims.

// Stands for `Plan.ending_week`: the week that the season ends in, after this many more misses.
pub spec fn ending_week_formula(plan: Plan, misses: Int) -> Int {
  min(plan.played.size + misses + 1, plan.dates.final_week())
}

// Stands for `Plan.longest_season`: the week that it ends in if every losing card is turned.
pub spec fn longest_season_formula(plan: Plan) -> Int {
  ending_week_formula(plan, cards_left(plan).losing_cards())
}

// Stands for `Season.chance_of_overpaying`: how many shuffles pay more in consolation prizes than
// their ending week has to spare.
pub spec fn shuffles_overpaying(plan: Plan, to_spare: [Money]) -> Int {
  range_list(0, cards_left(plan).losing_cards() + 1).sum(n => overpaying(plan, to_spare, n))
}

// How many of those have just this many misses.
pub spec fn overpaying(plan: Plan, to_spare: [Money], misses: Int) -> Int {
  opaque
  shuffles_over(cards_left(plan), misses, to_spare.get(ending_week_formula(plan, misses)) else 0)
}
