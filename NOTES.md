# Notes

## Rules that must always hold
1. On every course of the season, takings and seed money equal prizes, expenses and proceeds, to the
   cent. In a season that's under way, that's real and forecast money together.
2. A removed card never returns, so no consolation card pays twice. That includes the cards that
   I've entered: the forecast counts just the shuffles that begin with them.
3. Somebody wins the jackpot by the final date: the odds of the weeks that remain add up to
   exactly 1.
4. No season ends outside the reported range of proceeds, and both ends of it can happen.
5. The suggestion never leads me over my limit on the exact chance of an overall loss.
   - I'm told the largest opening jackpot within the limit, to the cent, or that none is affordable
     only when that's so.
   - The suggested jackpot is within the limit, and is never more than that largest one. If I ask
     for a multiple, no larger multiple is within it. If I don't, the largest is suggested, and the
     report says nothing of rounding. An `opening_jackpot` that I give is never rounded.
   - Unless the report says "Take care", every jackpot up to the largest is within the limit. So is
     every jackpot in a range that it calls safe.
6. Every suggested jackpot, even $0.00, comes with its worst loss, whatever `opening_jackpot` I give.
   That's the suggested jackpot less the lowest proceeds of a season that opens with it. No such
   season loses more, and one that ends in the named week loses exactly that much. I'm told that I
   lose nothing only when no course makes a loss. A suggestion of NONE has no worst loss.
7. Entering a drawn week that took and spent just what was planned never widens the range of
   proceeds.
8. A message about a mistake in my plan never gives its line twice.

## Other rules
- Breaking even isn't a loss.
- A week's takings depend on the jackpot that it starts with. Its winner gets that week's share too.
- Each share of a week's takings is rounded down to a cent, and the odd cents stay with the charity.
- The final night has one week's takings, expenses and raffle prize, however many cards are turned.
  Each consolation card that's turned on that night pays.
- Consolation prizes come from the charity's share, never from the jackpot.
- The first jackpot card ends the season, even if the deck has several.
- A chance is judged by its exact fraction, and may equal the limit. It's shown with two decimal
  places, so 1/54 is shown as 1.85%, and is OVER a limit of 1.85%. One that would round to 0% or
  100% is shown as <0.01% or >99.99%.
- A report exits with 0, even when it's over the limit.
- The average is rounded to the nearest cent, and half a cent goes to the even one.
- A called-off week with `takings` or `prize` is a mistake even if the amount is 0.
- A played week that pays nothing may have turned a blank, or a consolation card whose prize is 0.
- A plan with several mistakes is told of one: first any in its JSON or its amounts, then a missing
  `opening_jackpot`, then the earliest week.
