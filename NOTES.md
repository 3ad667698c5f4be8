# Notes

## Open questions
None.

## Rules that must always hold
1. On every course of the season, takings and seed money equal prizes, expenses and proceeds, to the
   cent. In a season that's under way, that's real and forecast money together.
2. A removed card never returns, so no consolation card pays twice. That includes the cards that
   I've entered.
3. Somebody wins the jackpot by the final date: the odds of the weeks that remain add up to
   exactly 1.
4. No season ends outside the reported range of proceeds, and both ends of it can happen.
5. The suggested opening jackpot keeps the exact chance of an overall loss within my limit, whether
   or not it's rounded. If I ask for a multiple, no larger multiple does.
6. I'm told the largest opening jackpot that does, to the cent, and the suggestion is never more than
   that. I'm told that none is affordable only when that's so.
7. No season that opens with the suggested jackpot loses more than I'm told, and one that ends in
   the named week loses exactly that much.
8. I'm told that I lose nothing only when no course makes a loss.
9. A message about a mistake in my plan never gives its line twice.
10. The forecast counts just the shuffles that begin with the cards I've entered.
11. Entering a drawn week that took and spent just what was planned never widens the range of
    proceeds.
12. A plan without `round_suggestion_to` has the largest affordable jackpot as its suggestion, and a
    report that says nothing of rounding. An `opening_jackpot` that I give is never rounded.
13. Unless the report says "Take care", every jackpot up to the largest affordable is within my
    limit. So is every jackpot in a range that it calls safe.

## Other rules
- The seed is the charity's own money, so a loss is proceeds below it. Breaking even isn't a loss.
- Takings step between rows: a jackpot between two listed sizes takes the smaller size's figure.
- A week's takings depend on the jackpot that it starts with. Its winner gets that week's share too.
- Each share of a week's takings is rounded down to a cent, and the odd cents stay with the charity.
- The final night has one week's takings, expenses and raffle prize, however many cards are turned.
- Each consolation card that's turned on the final night pays.
- Consolation prizes come from the charity's share, never from the jackpot.
- The first jackpot card ends the season, even if the deck has several.
- Takings may fall from one row to the next, as well as rise.
- A plan isn't refused or warned of for being costly to count, even if it may use up the memory.
- The limit bounds only the chance of a loss, and not its size. A chance may equal the limit.
- A chance has two decimal places, and is judged by its exact fraction. So 1/54 is shown as 1.85%,
  and is OVER a limit of 1.85%.
- The suggestion says the most that can be lost: the suggested jackpot less the lowest proceeds of a
  season that opens with it, whatever `opening_jackpot` the plan gives. That can be more than the
  jackpot itself. A suggestion of $0.00 has this line, and one of NONE doesn't.
- If no opening jackpot is affordable and the plan gives none, the report is for $0.00. A report
  exits with 0, even when it's over the limit.
- If several weeks tie for the worst loss, or the worst or the best course, the earliest is shown.
- A chance that would round to 0% or 100% is shown as <0.01% or >99.99%.
- The average is rounded to the nearest cent, and half a cent goes to the even one.
- A called-off week with `takings` or `prize` is a mistake even if the amount is 0.
- A played week that pays nothing may have turned a blank, or a consolation card whose prize is 0.
- A mistake that names a played week gives no line. A plan with several mistakes is told of one:
  first any in its JSON or its amounts, then a missing `opening_jackpot`, then the earliest week.
