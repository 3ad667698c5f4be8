# Reviews

## 2027-01-08, at b909e4a

**No bug found.** Three known gaps are listed below for the owner.

### What I tried
- 10,463 random plans against a separate model, which turns the cards one at a time and tries every
  cent as the opening jackpot. The reports matched word for word, from the suggestion down. Decks had
  up to 54 cards, and amounts were cents, so that ties were common. Of those plans, 2,366 were under
  way, 1,312 were rounded, and 85 would have been rounded to a jackpot over the limit.
- About 120 odd plans: each side of the limits, exponents, quoted numbers, nulls, repeated and
  misspelled names, dates from the year 0 to 9999, impossible played weeks, a byte order mark, UTF-16,
  and a plan cut short, given twice or put inside another. Each was read rightly or refused with 1.
- A link, a pipe, a folder, closed input and output, a full disk, and a report fed back in as a plan.
- 19 large plans, with up to 1,000 cards, 1,000 weeks or 5,000 rows of takings. All but one (3, below)
  took under 25 seconds, in line with README.md.

### For the owner to decide
Plans 1 and 2 are examples/queen-of-hearts.json without its `opening_jackpot`.

1. **A jackpot between the suggestion and the largest affordable can be over the limit, with no
   warning.** Set `expenses.setup` to 500, `loss_limit_percent` to 7 and `round_suggestion_to` to 500.
   The report suggests $500.00, says that the largest affordable is $827.50, and ends "Every smaller
   opening jackpot is within the limit too." A treasurer could well put $750 on the poster, but its
   chance of a loss is 7.46%. Without rounding, the same plan says "Take care". This follows the
   ticket, and NOTES.md has it. Should the warning cover everything up to the largest affordable?
2. **Rounding is dropped without a word when the rounded jackpot is over the limit.** Set
   `expenses.setup` to 200 and `round_suggestion_to` to 50. The report gives $760.00, doesn't mention
   rounding, and has "Anything from $760.00 to $760.00 is within the limit", which holds no multiple
   of $50. $750, $700 and $650 are over the limit, but $600 is within it (4.29%), and the treasurer
   has to find that by hand. This is the open question in NOTES.md, and ordinary plans meet it.
   Should the report suggest the largest affordable multiple, or at least say why it didn't round?
3. **Five kinds of prize in odd cents can use up a small computer's memory, with no warning.** Give
   the example a final date of 2028-01-28 and a deck of 1,000, of which 100 pay $4.99, 80 pay $12.50,
   60 pay $19.95, 40 pay $52.37 and 20 pay $101.13. I stopped it at 5 GB, after 49 seconds. With the
   prizes in whole dollars it takes 4 seconds and 100 MB. NOTES.md says that no plan is refused for
   its cost. Should such a plan get a warning first?
