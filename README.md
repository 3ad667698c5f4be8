# Rolling Jackpot Season

`jackpot` works out a charity's exact range of proceeds from a weekly find-the-card drawing, such as
Queen of Hearts or Chase the Ace. Each week one raffle winner turns over a card. A miss removes that
card and rolls the jackpot on, and on the final date drawing continues until someone wins.

It counts every way that the cards can fall, with no sampling, and reports the odds of each ending
week, the proceeds, and the largest opening jackpot that the charity can afford.

## Running it

    stet build -o tmp/jackpot
    tmp/jackpot examples/queen-of-hearts.json

[That plan](examples/queen-of-hearts.json) gives [this report](examples/queen-of-hearts.txt), which
includes:

    LARGEST AFFORDABLE OPENING JACKPOT: $325.00
    Your limit on the chance of an overall loss is 5%.
    With this jackpot, the chance is 4.29% (exactly 54277/1265004).
    Every smaller opening jackpot is within the limit too.

The opening jackpot is the charity's own *seed* money. *Proceeds* are takings plus the seed, less
prizes and expenses. An *overall loss* is proceeds that don't repay the seed.

Give `-` to read the plan from standard input. The exit code is 1 for a mistake in the plan, 2 for a
wrong command line or a file that can't be read, and 3 if the report can't be written.

## Writing a plan

Copy the example and change it. Amounts are dollars and cents, up to a trillion, and percentages may
have four decimal places.

| Field | Meaning | If left out |
|-|-|-|
| `deck.cards` | The size of the whole deck, up to 1,000 | required |
| `deck.jackpot_cards` | How many of them win the jackpot | 1 |
| `deck.consolation` | For each kind, how many `cards` and the `prize` that each pays | none |
| `dates.first`, `dates.final` | The first draw and the final one, on the same day of the week | required |
| `shares.jackpot_percent` | The part of each week's takings that's added to the jackpot | required |
| `shares.raffle_winner_percent` | The part that's paid to that week's raffle winner | 0 |
| `shares.fee_percent` | The part that's an expense, such as a license fee | 0 |
| `expenses.setup`, `expenses.weekly` | Paid once, and for each week played | 0 |
| `takings` | Rows that rise from 0: once the jackpot reaches `from_jackpot`, expect `weekly` | required |
| `opening_jackpot` | The seed to report the proceeds for | the suggested one |
| `loss_limit_percent` | The largest chance of an overall loss that you accept, below 100 | required |

Time and memory grow with the number of different totals that the consolation prizes can add up to.
An ordinary plan takes a fraction of a second. A deck of 53 different prizes in odd cents up to $100
takes 2 seconds and 300 MB, and one whose odd prizes run into the thousands can take gigabytes.

## What's proved

- On every course, takings and seed money equal prizes, expenses and proceeds, to the cent. The
  jackpot is never less than its seed.
- A removed card never returns: the chance of a loss is counted from sets of cards that hold each
  card of the deck at most once. Those counts add up to exactly the number of ways to shuffle it.
- By that count, the suggested opening jackpot keeps the chance of a loss within the limit, and no
  larger one does. None is suggested only if none is affordable.
- If a smaller opening jackpot would be over the limit, the largest such is found, for the report to
  warn of.

## What's only tested

- That the proofs' formulas for a week's money and for counting shuffles describe the real game. They
  are compared with a separate model that plays small decks card by card and tries every seed.
- The odds of each ending week, and the range, percentiles and average of the proceeds, against the
  same model.
- Reading a plan, and the report's wording and figures.
- That the program finishes, and that the largest plans don't overflow. Arithmetic is checked at run
  time, so an overflow would stop it and never give a wrong figure.
