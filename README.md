# Rolling Jackpot Season

`jackpot` works out a charity's exact range of proceeds from a weekly find-the-card drawing, such as
Queen of Hearts or Chase the Ace. Each week one raffle winner turns over a card. A miss removes that
card and rolls the jackpot on, and on the final date drawing continues until someone wins.

It counts every way that the cards can fall, with no sampling, and reports the odds of each ending
week, the proceeds, the largest opening jackpot that the charity can afford, and the most that it
could lose with that jackpot. Once the season has begun, enter each week as it's played to get the
forecast from there.

## Running it

    stet build -o tmp/jackpot
    tmp/jackpot examples/queen-of-hearts.json

[That plan](examples/queen-of-hearts.json) gives [this report](examples/queen-of-hearts.txt), which
includes:

    LARGEST AFFORDABLE OPENING JACKPOT: $325.00
    Your limit on the chance of an overall loss is 5%.
    With this jackpot, the chance is 4.29% (exactly 54277/1265004).
    At worst you lose $500.00, if the season ends in week 3.
    Every smaller opening jackpot is within the limit too.

The opening jackpot is the charity's own *seed* money. *Proceeds* are takings plus the seed, less
prizes and expenses. An *overall loss* is proceeds that don't repay the seed. Your limit bounds
only the chance of one, so read the worst loss too: it can be more than the seed itself.

Give `-` to read the plan from standard input. The exit code is 1 for a mistake in the plan, 2 for a
wrong command line or a file that can't be read, and 3 if the report can't be written.

## Writing a plan

Copy the example and change it. Amounts are dollars and cents, up to a trillion, and percentages may
have four decimal places.

| Field | Meaning | If left out |
|-|-|-|
| `deck.cards` | The size of the whole deck, up to 1,000 | required |
| `deck.jackpot_cards` | How many of them win the jackpot | 1 |
| `deck.consolation` | For each kind, how many `cards` and the `prize` that each pays | none |
| `dates.first`, `dates.final` | The first draw and the final one, on the same day of the week | required |
| `shares.jackpot_percent` | The part of each week's takings that's added to the jackpot | required |
| `shares.raffle_winner_percent` | The part that's paid to that week's raffle winner | 0 |
| `shares.fee_percent` | The part that's an expense, such as a license fee | 0 |
| `expenses.setup`, `expenses.weekly` | Paid once, and for each week with a draw | 0 |
| `takings` | Rows that rise from 0: once the jackpot reaches `from_jackpot`, expect `weekly` | required |
| `opening_jackpot` | The seed to report the proceeds for | the suggested one, until a week is played |
| `round_suggestion_to` | Rounds the suggestion down to a multiple of this, from $0.01 up, as [below](#rounding-the-suggestion) | not rounded |
| `loss_limit_percent` | The largest chance of an overall loss that you accept, below 100 | required |
| `played` | The weeks that are over, as [below](#a-season-thats-under-way) | none |

### Costly plans

Time and memory grow with the number of different totals that the consolation prizes can add up to,
leaving out the deck's commonest card. An ordinary plan takes a fraction of a second, even if 20 of
its cards pay different prizes in odd cents. There's no cap and no warning: 53 such cards take 4
seconds and 300 MB if they pay up to $100, 30 seconds and 2.5 GB up to $1,000, and may use up the
memory beyond that. Rounding their prizes to whole dollars makes such a plan nearly a hundred times
cheaper.

A large deck can be costly with only a few kinds of prize, or with no cents to round away. These were
measured with the example's takings and a season of 52 weeks:

| Deck | Time | Memory |
|-|-|-|
| Of 1,000 cards, 100 pay $4.99, 80 pay $12.50, 60 pay $19.95, 40 pay $52.37 and 20 pay $101.13 | 55 seconds | 6.5 GB |
| The same, in whole dollars | 3 seconds | 100 MB |
| Of 500 cards, the losing ones pay $1, $2, $3 and so on | 70 seconds | 2.2 GB |

A deck of 1,000 can also take 15 seconds or more if most of its cards pay.

Hundreds of rows of `takings` add little. A year with 1,000 cards, 370 of which pay one of four
whole-dollar prizes, takes 2 seconds with one row, 2.5 with 201, 5 with 10,000 and 12 with 50,000.
Rows cost more in a longer season: 2,000 of them over 1,000 weeks take 4 seconds if they rise, and 30
if they go up and down.

## Rounding the suggestion

To get a sum for the poster, give `round_suggestion_to`. With `"round_suggestion_to": 50`, the
example has:

    SUGGESTED OPENING JACKPOT: $300.00
    The largest affordable is $325.00, and you asked for a multiple of $50.00.
    Your limit on the chance of an overall loss is 5%.
    With this jackpot, the chance is 4.29% (exactly 54277/1265004).
    At worst you lose $475.00, if the season ends in week 3.
    Every smaller opening jackpot is within the limit too.

That's the largest multiple above $0.00 that's within your limit, however far down it is. The last
three lines are for the rounded jackpot. So is the rest of the report, unless the plan gives an
`opening_jackpot`, which is never rounded.

If no such multiple is affordable, the suggestion is the largest affordable jackpot, with this line
under its heading:

    No multiple of $500.00 above $0.00 is affordable, so this isn't rounded.

The report is the same as without the field if the largest affordable jackpot is itself a multiple,
$0.00 or NONE, or if the season is under way.

A jackpot between the suggestion and the largest affordable can be over your limit, because it draws
a smaller crowd than the largest does. If one is, three more lines name the largest such jackpot.
With a setup of $500, a limit of 7% and a multiple of $500, the suggestion is $500.00, and ends:

    Take care: a jackpot between this one and the largest isn't always affordable.
    Anything from $760.00 to $827.50 is within the limit,
    but at $759.99 the chance is 7.51% (exactly 3233509/43045275).

An amount below $0.01 or above a trillion is a mistake in any plan, and exits with 1.

## A season that's under way

Give the plan its `opening_jackpot`, and add an entry to `played` for each week from the first date,
in order. The jackpot wasn't won in any of them.

    "played": [
      { "takings": 712 },
      { "takings": 655.55, "prize": 250, "expenses": 85 },
      { "called_off": true }
    ]

| Field | Meaning | If left out |
|-|-|-|
| `takings` | What the week really took. The plan's percentages share it out | required, unless called off |
| `prize` | What the turned card paid. One losing card that pays just that leaves the deck | 0 |
| `expenses` | Replaces `expenses.weekly` for that week. The fee is still added | `expenses.weekly`, or 0 if called off |
| `called_off` | No card was turned, and nothing was taken. The week keeps its number, and the final date doesn't move | `false` |

[The example with those weeks](examples/under-way.json) gives [this report](examples/under-way.txt).
The seed is spent, so in place of the suggestion it has:

    THE SEASON SO FAR
    Week        Date  Takings  Expected  Card paid    Jackpot  Proceeds
    1     2027-02-05  $712.00   $600.00      $0.00    $784.80   -$71.80
    2     2027-02-12  $655.55   $600.00    $250.00  $1,047.02   -$95.40
    3     2027-02-19    $0.00     $0.00    no draw  $1,047.02   -$95.40

    Takings so far are $1,367.55, against $1,200.00 expected.
    The deck now has 52 cards, and $750.00 of consolation prizes.
    The next draw is on 2027-02-26 (week 4).

*Expected* is what your rows of `takings` give for the jackpot that the week really started with.
*Jackpot* and *Proceeds* stand as after that week, setup included.

In the rest of the report, amounts cover the whole season, played weeks included, and a loss is
still proceeds below the opening jackpot. Chances are as of now. Weeks to come take what your rows
give as the real jackpot grows, and the table of ending weeks starts at the next draw.

These mistakes exit with 1 and give no report. The last three name the earliest week at fault.

- Weeks played, but no `opening_jackpot`.
- An entry for the final week or later, since that night ends the season.
- A card that the deck no longer has, or never had, even one that pays nothing.
- A drawn week without `takings`, or a called-off week with `takings` or `prize`.

The entries' `expenses` may add up to $90 quadrillion at most, so that the books can't overflow.

## What's proved

These hold for every plan that the program accepts, in any run that finishes.

**The money**

- On every course, takings and seed money equal prizes, expenses and proceeds, to the cent, with
  played and forecast weeks together. Each share and expense goes to its own line of the books.
- A played week takes, pays and spends what was entered. A week to come takes what its row of
  `takings` says. The jackpot is never less than its seed.
- No season ends outside the range of proceeds, and both ends of it can happen. That holds for each
  ending week's range too. The "9 in 10", "half" and "1 in 10" figures are right to the cent.
- The tables are worked out for the plan's opening jackpot, or else the suggested one, or else $0.00.
  The verdict is "OVER" just when that jackpot is over your limit.

**The cards and the odds**

- A removed card never returns: the odds are exactly those of turning the cards one at a time, and
  taking each one out.
- Each remaining week's odds are exact, and they add up to 1 by the final date.
- The draws are seven days apart from the first date, and the final week falls on the final date.

**The suggestion,** which is made only while no week has been played

- The suggested opening jackpot keeps the exact chance of a loss within your limit, rounded or not.
- You're told the largest jackpot that does, to the cent, and the suggestion is never more. The
  report says NONE only if no jackpot is affordable.
- If you give a multiple, the suggestion is the largest one above $0.00 that's within your limit. If
  there's none, it's the largest affordable jackpot, and unless that's $0.00 the report says why.
  That the line is left out otherwise is only tested.
- No season that opens with the suggested jackpot loses more than its "At worst" line says. The
  named week is the earliest in which you can lose that much. The line says that you lose nothing
  just when no course makes a loss.
- Unless the suggestion says "Take care", every jackpot up to the largest affordable is within your
  limit. One warning appears just when some jackpot below the suggested one is over your limit, and
  the other just when one between it and the largest affordable is.
- Each warning names the largest such jackpot, and every jackpot in its safe range is within your
  limit.

**A season that's under way**

- The forecast counts just the shuffles that begin with the cards you've entered. Those cards and the
  ones that are left make up the deck exactly, so none of them returns.
- With the same opening jackpot, entering a drawn week that took and spent just what was planned
  never widens the range of proceeds, whichever card was turned.
- A played week's Expected is right for the jackpot that it really started with.
- Played weeks are refused just when the plan has one of the four mistakes above. A week that's named
  is the earliest at fault.

**The exit code.** Once a plan is accepted, it's 0 only if the whole report was written.

**Where the proofs stop.** They start from the plan as it was read, and end at exact amounts, counts
and dates, and at the words quoted above. Writing those as dollars, fractions and percentages, and
putting them in their places on the page, is only tested. So is each chance of a loss that's printed.
The proofs take the rules of the game as given: the number of losing cards from src/plan.stet, the
formulas at the ends of src/books.stet, src/played.stet, src/shuffles.stet and src/forecast.stet, and
those for the suggestion at the top of src/opening.stet.

## What's only tested

- The printed report. Tests read it back, add up its books, and compare each figure with a separate
  model that plays the season card by card. They draw small games whose amounts are a few cents, and
  decks of 52 to 54 cards with a club's amounts. Both have fractional percentages and several cards
  of a kind. A full deck has up to three kinds of consolation card. Both are also played for up to
  eight weeks, which checks the table of the season so far and the totals below it. Both are
  also run with a rounded suggestion. Small games whose affordable jackpots have gaps are run with
  every rounding, and their suggestion and warnings are checked against every cent.
- That the formulas are the game's rules, by the same model. On decks of up to five cards, it also
  tries every opening jackpot.
- The average, and that the books show the earliest week when several tie, by the same model.
- Reading a plan, the messages, and exit codes 1, 2 and 3. A test mistypes the example at random,
  and checks that each message gives its line just once. A mistake that names a week has no line.
- That the program finishes, and that the largest plans don't overflow.
- That a year with 1,000 cards and 200 to 1,000 rows of takings, rounded or not, takes at most five
  times as long as with its first row alone.

## What's checked at run time

- A plan is tested against the limits above as it's read, and refused if it breaks one.
- Arithmetic is checked, so an overflow would stop the program and never give a wrong figure.
