# Rolling Jackpot Season

`jackpot` is for the treasurer of a charity that runs a weekly find-the-card drawing, such as Queen
of Hearts or Chase the Ace. Each week one raffle winner turns over a card. A miss removes that card
and rolls the jackpot on, and on the final date drawing continues until someone wins.

You describe the season in a *plan*. The program counts every way that the cards can fall, with no
sampling. It tells you how much the charity may raise, the odds of each ending week, the largest
opening jackpot that you can afford, and the most that you could lose with that jackpot. Once the
season has begun, you can enter each week as it's played and get the forecast from there.

## A first report

This plan is in [examples/queen-of-hearts.json](examples/queen-of-hearts.json). It has a deck of 54
cards, of which one wins the jackpot and nine pay a smaller prize, and a season of up to 16 weeks.
The club expects to take $600 a week at first, and more as the jackpot grows. It would like to open
with $500, and accepts a 5% chance of losing money.

    {
      "deck": {
        "cards": 54,
        "consolation": [
          { "cards": 2, "prize": 250 },
          { "cards": 3, "prize": 100 },
          { "cards": 4, "prize": 50 }
        ]
      },
      "dates": { "first": "2027-02-05", "final": "2027-05-21" },
      "shares": { "jackpot_percent": 40, "raffle_winner_percent": 10, "fee_percent": 2.5 },
      "expenses": { "setup": 350, "weekly": 60 },
      "takings": [
        { "from_jackpot": 0, "weekly": 600 },
        { "from_jackpot": 1000, "weekly": 900 },
        { "from_jackpot": 2500, "weekly": 1600 },
        { "from_jackpot": 5000, "weekly": 3000 },
        { "from_jackpot": 10000, "weekly": 4500 }
      ],
      "opening_jackpot": 500,
      "loss_limit_percent": 5
    }

From the top folder of this project, build the program once, and then give it the plan:

    stet build -o tmp/jackpot
    tmp/jackpot examples/queen-of-hearts.json

After a few lines that describe the season, it prints this:

    LARGEST AFFORDABLE OPENING JACKPOT: $325.00
    Your limit on the chance of an overall loss is 5%.
    With this jackpot, the chance is 4.29% (exactly 54277/1265004).
    At worst you lose $500.00, if the season ends in week 3.
    Every smaller opening jackpot is within the limit too.

    PROCEEDS, WITH AN OPENING JACKPOT OF $500.00
                              Proceeds  Less the seed
    Lowest possible           -$175.00       -$675.00
    9 seasons in 10 reach    $1,327.50        $827.50
    Half of seasons reach   $11,282.50     $10,782.50
    1 season in 10 reaches  $11,832.50     $11,332.50
    Highest possible        $12,132.50     $11,632.50
    Average                  $9,215.79      $8,715.79

    The chance of an overall loss is 5.78% (exactly 456589/7906275).
    That is OVER your limit of 5%.

So $500 is a little too risky for this club, and it can afford $325.
[The whole report](examples/queen-of-hearts.txt) goes on to show the books of the worst season and
the best, and the odds of each ending week.

The opening jackpot is the charity's own *seed* money. *Proceeds* are takings plus the seed, less
prizes and expenses. An *overall loss* is proceeds that don't repay the seed. A jackpot is
*affordable* if the chance of an overall loss is within your limit. That limit bounds only the
chance of a loss, so read the worst loss too: it can be more than the seed itself.

A smaller jackpot draws a different crowd, so it isn't always safer. If one below the suggestion is
over your limit, the report says "Take care", and gives a range that's safe. If no jackpot is
affordable, it says NONE.

## Writing your own plan

Copy the plan above into a file of your own, and change its figures. Amounts are dollars and cents,
up to a trillion, and percentages may have four decimal places.

| Field | Meaning | If left out |
|-|-|-|
| `deck.cards` | The size of the whole deck, up to 1,000 | required |
| `deck.jackpot_cards` | How many of them win the jackpot | 1 |
| `deck.consolation` | For each kind, how many `cards` and the `prize` that each pays | none |
| `dates.first`, `dates.final` | The first draw and the final one, on the same day of the week | required |
| `shares.jackpot_percent` | The part of each week's takings that's added to the jackpot | required |
| `shares.raffle_winner_percent` | The part that's paid to that week's raffle winner | 0 |
| `shares.fee_percent` | The part that's an expense, such as a license fee | 0 |
| `expenses.setup`, `expenses.weekly` | Paid once, and for each week with a draw | 0 |
| `takings` | Once the jackpot reaches a row's `from_jackpot`, expect its `weekly` until the next row. `from_jackpot` must rise from 0, but `weekly` may rise or fall | required |
| `opening_jackpot` | The seed to report the proceeds for | the suggested one, or $0.00 if there's none. It's required once a week is played |
| `round_suggestion_to` | Rounds the suggestion down to a multiple of this, from $0.01 up, as [below](#rounding-the-suggestion) | not rounded |
| `loss_limit_percent` | The largest chance of an overall loss that you accept, below 100 | required |
| `played` | The weeks that are over, as [below](#a-season-thats-under-way) | none |

Give `-` in place of the file's name to read the plan from standard input. If the plan has a
mistake, the program says what it is, prints no report, and exits with 1. It exits with 2 for a
wrong command line or a file that can't be read, and with 3 if the report can't be written.

## Rounding the suggestion

To get a sum for the poster, give `round_suggestion_to`. If you add `"round_suggestion_to": 50`
to the plan above, its report says:

    SUGGESTED OPENING JACKPOT: $300.00
    The largest affordable is $325.00, and you asked for a multiple of $50.00.
    Your limit on the chance of an overall loss is 5%.
    With this jackpot, the chance is 4.29% (exactly 54277/1265004).
    At worst you lose $475.00, if the season ends in week 3.
    Every smaller opening jackpot is within the limit too.

That's the largest multiple above $0.00 that's within your limit, however far down it is. The last
three lines are for the rounded jackpot. So is the rest of the report, unless the plan gives an
`opening_jackpot`, which is never rounded.

If no such multiple is affordable, the suggestion is the largest affordable jackpot, with this line
under its heading:

    No multiple of $500.00 above $0.00 is affordable, so this isn't rounded.

The report is the same as without the field if the largest affordable jackpot is itself a multiple,
$0.00 or NONE, or if the season is under way.

A jackpot between the suggestion and the largest affordable can be over your limit, because it draws
a smaller crowd than the largest does. If one is, three more lines name the largest such jackpot.
If you give the plan above a setup of $500, a limit of 7% and a multiple of $500, the suggestion is
$500.00, and ends:

    Take care: a jackpot between this one and the largest isn't always affordable.
    Anything from $760.00 to $827.50 is within the limit,
    but at $759.99 the chance is 7.51% (exactly 3233509/43045275).

A multiple below $0.01 or above a trillion is a mistake, even in a season that's under way.

## A season that's under way

Give the plan its `opening_jackpot`, and add an entry to `played` for each week from the first date,
in order. The jackpot wasn't won in any of them.

    "played": [
      { "takings": 712 },
      { "takings": 655.55, "prize": 250, "expenses": 85 },
      { "called_off": true }
    ]

| Field | Meaning | If left out |
|-|-|-|
| `takings` | What the week really took. The plan's percentages share it out | required, unless called off |
| `prize` | What the turned card paid. One losing card that pays just that leaves the deck | 0 |
| `expenses` | Replaces `expenses.weekly` for that week. The fee is still added | `expenses.weekly`, or 0 if called off |
| `called_off` | No card was turned, and nothing was taken. The week keeps its number, and the final date doesn't move | `false` |

[The first plan with those weeks added](examples/under-way.json) gives
[this report](examples/under-way.txt). The seed is spent, so in place of the suggestion it has:

    THE SEASON SO FAR
    Week        Date  Takings  Expected  Card paid    Jackpot  Proceeds
    1     2027-02-05  $712.00   $600.00      $0.00    $784.80   -$71.80
    2     2027-02-12  $655.55   $600.00    $250.00  $1,047.02   -$95.40
    3     2027-02-19    $0.00     $0.00    no draw  $1,047.02   -$95.40

    Takings so far are $1,367.55, against $1,200.00 expected.
    The deck now has 52 cards, and $750.00 of consolation prizes.
    The next draw is on 2027-02-26 (week 4).

*Expected* is what your rows of `takings` give for the jackpot that the week really started with.
*Jackpot* and *Proceeds* stand as after that week, setup included.

In the rest of the report, amounts cover the whole season, played weeks included, and a loss is
still proceeds below the opening jackpot. Chances are as of now. Weeks to come take what your rows
give as the real jackpot grows, and the table of ending weeks starts at the next draw.

These mistakes exit with 1 and give no report. The last three name the earliest week at fault.

- Weeks played, but no `opening_jackpot`.
- An entry for the final week or later, since that night ends the season.
- A card that the deck no longer has, or never had, even one that pays nothing.
- A drawn week without `takings`, or a called-off week with `takings` or `prize`.

The entries' `expenses` may add up to $90 quadrillion at most, so that the books can't overflow.

## Costly plans

An ordinary plan takes a fraction of a second, even if 20 of its cards pay different prizes in odd
cents. An unusual one can take minutes or use up the computer's memory, and the program neither
refuses it nor warns you. Two things make a plan costly.

The first is the deck. Time and memory grow with the number of different totals that the consolation
prizes can add up to, leaving out the deck's commonest card. That number is large if many prizes
differ by odd cents, or if a large deck has many cards that pay. Rounding the prizes to whole
dollars can make a plan tens of times cheaper, but it can't help a deck that has no cents to round
away. The table gives some measured decks. Those of 500 and 1,000 cards had a season of 52 weeks.

| Deck | Time | Memory |
|-|-|-|
| 53 cards pay different prizes in odd cents, up to $100 | 4 seconds | 300 MB |
| The same, up to $1,000 | 30 seconds | 2.5 GB |
| Of 1,000 cards, 300 pay one of five prizes in odd cents, from $4.99 to $101.13 | 55 seconds | 6.5 GB |
| The same, in whole dollars | 3 seconds | 100 MB |
| Of 500 cards, the losing ones pay $1, $2, $3 and so on | 70 seconds | 2.2 GB |

Larger prizes or decks than these may use up the memory. Any deck of 1,000 can take 15 seconds or
more if most of its cards pay.

The second is a very long table of `takings`, which costs time. Hundreds of rows add little: a year
with 1,000 cards that takes 2 seconds with one row takes 2.5 with 201 rows, 5 with 10,000 and 12
with 50,000. Rows cost more in a longer season. Over 1,000 weeks, 2,000 rows take 4 seconds if the
takings rise, and 30 or more if they go up and down.

## What's proved

A proof covers every case, where a test tries only some. The compiler has proved that these
statements hold for every plan that the program accepts, in any run that finishes.

**The money**

- On every course, takings and seed money equal prizes, expenses and proceeds, to the cent, with
  played and forecast weeks together. Each share and expense goes to its own line of the books.
- A played week takes, pays and spends what was entered. A week to come takes what its row of
  `takings` says. The jackpot is never less than its seed.
- No season ends outside the range of proceeds, and both ends of it can happen. That holds for each
  ending week's range too. The "9 in 10", "half" and "1 in 10" figures are right to the cent.
- The tables are worked out for the plan's opening jackpot, or else the suggested one, or else
  $0.00. The verdict is "OVER" just when that jackpot is over your limit.

**The cards and the odds**

- A removed card never returns: the odds are exactly those of turning the cards one at a time, and
  taking each one out.
- Each remaining week's odds are exact, and they add up to 1 by the final date.
- The draws are seven days apart from the first date, and the final week falls on the final date.

**The suggestion,** which is made only while no week has been played

- The suggested opening jackpot keeps the exact chance of a loss within your limit, rounded or not.
- You're told the largest jackpot that does, to the cent, and the suggestion is never more. The
  report says NONE only if no jackpot is affordable.
- If you give a multiple, the suggestion is the largest one above $0.00 that's within your limit. If
  there's none, it's the largest affordable jackpot, and unless that's $0.00 the report says why.
- No season that opens with the suggested jackpot loses more than its "At worst" line says. The
  named week is the earliest in which you can lose that much. The line says that you lose nothing
  just when no course makes a loss.
- Unless the suggestion says "Take care", every jackpot up to the largest affordable is within your
  limit. One warning appears just when some jackpot below the suggested one is over your limit, and
  the other just when one between it and the largest affordable is.
- Each warning names the largest such jackpot, and every jackpot in its safe range is within your
  limit.

**A season that's under way**

- The forecast counts just the shuffles that begin with the cards you've entered. Those cards and
  the ones that are left make up the deck exactly, so none of them returns.
- With the same opening jackpot, entering a drawn week that took and spent just what was planned
  never widens the range of proceeds, whichever card was turned.
- A played week's Expected is right for the jackpot that it really started with.
- Played weeks are refused just when the plan has one of the four mistakes above. A week that's
  named is the earliest at fault.

**The exit code.** Once a plan is accepted, it's 0 only if the whole report was written.

**Where the proofs stop.** They start from the plan as it was read, and end at exact amounts, counts
and dates, and at the words quoted above. They take the rules of the game as given. Those are the
number of losing cards from src/plan.stet, the formulas at the ends of src/books.stet,
src/played.stet, src/shuffles.stet, src/season.stet and src/forecast.stet, those for the suggestion
at the top of src/opening.stet, and the one for a planned week in src/proofs/narrowing.stet.

## What's only tested

Many of the tests compare the program with a separate, slow model that plays the season card by
card. They use small games whose amounts are a few cents, and decks of 52 to 54 cards with a club's
amounts and up to three kinds of consolation card. Both sorts have fractional percentages and
several cards of a kind. Both are also run with a rounded suggestion, and played for up to eight
weeks.

- The printed report is read back, its books are added up, and each figure is compared with the
  model's. No proof covers how amounts, fractions and percentages are written and placed on the
  page, the chances of a loss that are printed, or the totals of the season so far.
- The model checks that the formulas in the proofs are the game's rules. On decks of up to five
  cards, it also tries every opening jackpot. Small games whose affordable jackpots have gaps are
  run with every rounding, and their suggestion and warnings are checked against every cent.
- The model also checks the average, that the books show the earliest week when several tie, and
  that the "No multiple" line is left out when it doesn't apply.
- Reading a plan, the messages, and exit codes 1, 2 and 3 are tested. One test mistypes the example
  at random, and checks that each message gives its line just once. A mistake that names a played
  week gives no line.
- The largest plans are run, to see that the program finishes and that nothing overflows.
- A year with 1,000 cards and 200 to 1,000 rows of takings, rounded or not, is timed. It must take
  at most five times as long as with its first row alone.

To check all of this yourself, run these:

    stet prove --thorough
    stet test --thorough --scripts

## What's checked at run time

- A plan is tested against the limits above as it's read, and refused if it breaks one.
- Arithmetic is checked, so an overflow would stop the program and never give a wrong figure.
