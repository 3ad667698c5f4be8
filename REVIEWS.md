# Reviews

## 2027-01-08, at b909e4a

**No bug found.** Three known gaps are listed below for the owner.

### What I tried
- 10,463 random plans against a separate model, which turns the cards one at a time and tries every
  cent as the opening jackpot. The reports matched word for word, from the suggestion down. Decks had
  up to 54 cards, and amounts were cents, so that ties were common. Of those plans, 2,366 were under
  way, 1,312 were rounded, and 85 would have been rounded to a jackpot over the limit.
- About 120 odd plans: each side of the limits, exponents, quoted numbers, nulls, repeated and
  misspelled names, dates from the year 0 to 9999, impossible played weeks, a byte order mark, UTF-16,
  and a plan cut short, given twice or put inside another. Each was read rightly or refused with 1.
- A link, a pipe, a folder, closed input and output, a full disk, and a report fed back in as a plan.
- 19 large plans, with up to 1,000 cards, 1,000 weeks or 5,000 rows of takings. All but one (3, below)
  took under 25 seconds, in line with README.md.

### For the owner to decide
Plans 1 and 2 are examples/queen-of-hearts.json without its `opening_jackpot`.

1. **A jackpot between the suggestion and the largest affordable can be over the limit, with no
   warning.** Set `expenses.setup` to 500, `loss_limit_percent` to 7 and `round_suggestion_to` to 500.
   The report suggests $500.00, says that the largest affordable is $827.50, and ends "Every smaller
   opening jackpot is within the limit too." A treasurer could well put $750 on the poster, but its
   chance of a loss is 7.46%. Without rounding, the same plan says "Take care". This follows the
   ticket, and NOTES.md has it. Should the warning cover everything up to the largest affordable?
2. **Rounding is dropped without a word when the rounded jackpot is over the limit.** Set
   `expenses.setup` to 200 and `round_suggestion_to` to 50. The report gives $760.00, doesn't mention
   rounding, and has "Anything from $760.00 to $760.00 is within the limit", which holds no multiple
   of $50. $750, $700 and $650 are over the limit, but $600 is within it (4.29%), and the treasurer
   has to find that by hand. This is the open question in NOTES.md, and ordinary plans meet it.
   Should the report suggest the largest affordable multiple, or at least say why it didn't round?
3. **Five kinds of prize in odd cents can use up a small computer's memory, with no warning.** Give
   the example a final date of 2028-01-28 and a deck of 1,000, of which 100 pay $4.99, 80 pay $12.50,
   60 pay $19.95, 40 pay $52.37 and 20 pay $101.13. I stopped it at 5 GB, after 49 seconds. With the
   prizes in whole dollars it takes 4 seconds and 100 MB. NOTES.md says that no plan is refused for
   its cost. Should such a plan get a warning first?

## 2027-01-08, at ffd318c

A second look at the same code. **One bug, of speed.** I found no wrong figure. The three gaps above
still stand.

### Bug
1. **The suggestion takes minutes on a large deck with a long table of takings.** This prints the
   plan: a year's season, 1,000 cards of which 370 pay one of four whole-dollar prizes, and takings
   that rise by $5 for each $250 of jackpot.

       import json
       plan = json.load(open("examples/queen-of-hearts.json"))
       kinds = [(200, 20), (100, 50), (50, 100), (20, 250)]
       plan["deck"] = {"cards": 1000, "consolation": [{"cards": n, "prize": p} for n, p in kinds]}
       plan["dates"]["final"] = "2028-01-28"
       plan["takings"] = [{"from_jackpot": 250 * i, "weekly": 800 + 5 * i} for i in range(201)]
       print(json.dumps(plan))

   - **What should happen:** a report in seconds, with $6,237.72 as the largest affordable jackpot. A
     short Python script finds that in 9 seconds, with exact counts. The program itself takes 3 seconds
     if the plan keeps only its first row, or has a played week and so needs no suggestion.
   - **What it did:** it gave that answer after 2 minutes 58 seconds, with nothing else running. With
     every fourth row, 51 in all, it took 45 seconds.
   - **Who meets it:** takings step between rows, so a treasurer who wants a smooth rise has to give
     many. README.md doesn't warn of this plan: most of its cards don't pay, it lasts one year, and its
     takings never fall. It does need a large deck. Decks of 54 and 108 with 501 rows took under a
     second, and one of 500 with 201 rows took 9 seconds.

### What I tried
- 3,000 random plans against a new model, for the sizes that the last review's didn't reach. Whole
  reports matched word for word, headings included. Of those plans, 1,408 had 104 to 1,000 cards, 810
  were under way, 770 were rounded and 225 said "Take care". Amounts ran from a club's to billions,
  and were spelled at random with exponents, quotes and extra zeros.
- 1,000 plans without `round_suggestion_to`, against a build from before that ticket (077bcd9). The
  output and exit codes were the same.
- About 85 mistyped or oddly written plans, reading each message for its line, its field and its
  reason. None named the wrong place.
- Odd file names, wrong command lines, a terminal as input, slow non-blocking pipes at both ends, a
  limit on the output's size, signals while counting and while writing, deep nesting, a number with a
  million digits, and 200 MB of padding.
- About 65 timed plans, with many rows, many paying cards, or both. README.md's times for 20 prizes in
  odd cents, and for 53 of up to $100, hold.

### For the owner to decide
These add to gap 3 above. Both plans are the example with a season of 52 to 54 weeks.

4. **Whole-dollar prizes can be costly too.** If the losing cards pay $1, $2, $3 and so on, a deck of
   365 takes 32 seconds, and one of 500 takes 2 minutes and 2 GB. I stopped one of 1,000 after 4
   minutes, at 3.7 GB. README.md's advice to round the prizes can't help here.
5. **Thousands of rows slow down even the example's deck.** With a row for each $100 of jackpot, 1,000
   rows take half a second, 5,000 take 10 seconds and 10,000 take 51. README.md doesn't say that rows
   cost time. Should it, or should there be a limit on them?
