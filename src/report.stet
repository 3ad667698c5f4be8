// Words and lays out the report for the treasurer.
import ./plan { Plan }

pub fn write(plan: Plan) -> Text { heading(plan) }

fn heading(plan: Plan) -> Text {
  deck = plan.deck
  jackpot_cards = deck.jackpot_cards.with_noun("jackpot card", "jackpot cards")
  consolation_cards =
    deck.consolation.sum(kind => kind.cards).with_noun("consolation card", "consolation cards")
  """
    THE SEASON
    A deck of {deck.cards.with_commas()}, with {jackpot_cards} and {consolation_cards}.
    The first draw is on {plan.dates.first}.
    On {plan.dates.final} (week {plan.dates.final_week()}), drawing continues until someone wins.

    """
}
