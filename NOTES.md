# Notes

## Open questions about the spec
- **What is an overall loss?** The spec's equation counts the seed as money coming in, so the
  proceeds haven't paid for it yet. We take the seed to be the charity's own money, and a loss to be
  proceeds that are less than the seed. Breaking even isn't a loss.
- **What are the takings between two of the listed jackpot sizes?** We use the figure for the smaller
  size, and don't interpolate, so that every amount is one that the treasurer wrote. Where the crowd
  grows with the jackpot, that errs on the low side. More rows give a smoother curve.
- **Do consolation cards pay on the final night?** We assume that each one turned there pays, which
  is the costlier reading.
- **Who pays for consolation prizes?** We take them from the charity's share, never from the jackpot.
- **Should a plan that's too costly to count be refused?** We try every plan, so one with dozens of
  different prizes in odd cents can use up the memory and give no report. A cap would stop it with a
  message, but would also refuse plans that a larger machine could finish.
- **Should a chance that's close to the limit get more decimal places?** We round to two, and judge by
  the exact fraction that's printed beside it. So 1/54 is shown as 1.85%, and is OVER a limit of 1.85%.
- **Should the suggestion say how much could be lost?** We limit only the chance of a loss, as the
  spec does. With a limit of 10%, the example suggests $12,015.00, which can lose $10,287.50. The
  report shows that loss only if it's worked out for that jackpot.

## Rules that must always hold
1. On every course of the season, takings and seed money equal prizes, expenses and proceeds, to the
   cent.
2. A removed card never returns, so no consolation card pays twice.
3. Somebody wins the jackpot by the final date: the odds of the ending weeks add up to exactly 1.
4. No season ends outside the reported range of proceeds, and both ends of it can happen.
5. The suggested opening jackpot keeps the exact chance of an overall loss within my limit.
6. No larger opening jackpot does, and I'm told that none is affordable only when that's so.

## Other rules
- A week's takings depend on the jackpot that it starts with. Its winner gets that week's share too.
- Each share of a week's takings is rounded down to a cent, and the odd cents stay with the charity.
- The final night has one week's takings, expenses and raffle prize, however many cards are turned.
- The first jackpot card ends the season, even if the deck has several.
- Takings may fall from one row to the next, as well as rise.
- A chance of a loss that equals the limit is within it.
- If no opening jackpot is affordable and the plan gives none, the report is for $0.00. A report
  exits with 0, even when it's over the limit.
- If several weeks tie for the worst or the best course, the earliest is shown.
- A chance that would round to 0% or 100% is shown as <0.01% or >99.99%.
- The average is rounded to the nearest cent, and half a cent goes to the even one.
