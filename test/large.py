#!/usr/bin/env python3
"""Runs the built program on the largest deck and amounts, and on a deck of all different prizes."""
import json
import os
import subprocess
from fractions import Fraction

TRILLION = 10**12


def run(deck, **rest):
    plan = {"deck": deck, "dates": {"first": "2027-02-05", "final": "9999-12-31"}, **rest}
    command = [os.environ["PROGRAM"], "-"]
    return subprocess.run(command, input=json.dumps(plan), text=True, capture_output=True)


def report(deck, **rest):
    result = run(deck, **rest)
    assert result.returncode == 0, result.stderr
    text = result.stdout
    weeks = text.split("WHEN THE JACKPOT IS WON\n")[1].splitlines()[1:]
    assert sum(Fraction(week.split()[3]) for week in weeks) == 1
    return " ".join(text.split())


# The most that a season can raise: a trillion a week for 1,000 weeks.
text = report(
    {"cards": 1000},
    shares={"jackpot_percent": 0},
    takings=[{"from_jackpot": 0, "weekly": TRILLION}],
    loss_limit_percent=99.9999,
)
assert "AFFORDABLE OPENING JACKPOT: $1,000,000,000,000,000.00" in text
assert "At worst you lose $999,000,000,000,000.00, if the season ends in week 1." in text

# The largest rounding, of a suggestion that's a dollar short of that.
text = report(
    {"cards": 1000},
    shares={"jackpot_percent": 0},
    expenses={"setup": 1},
    takings=[{"from_jackpot": 0, "weekly": TRILLION}],
    round_suggestion_to=TRILLION,
    loss_limit_percent=99.9999,
)
assert "SUGGESTED OPENING JACKPOT: $999,000,000,000,000.00" in text
assert "The largest affordable is $999,999,999,999,999.00," in text
assert "At worst you lose $998,000,000,000,001.00, if the season ends in week 1." in text

# The most that it can lose: the setup, 1,000 weeks, 999 prizes and the seed, at a trillion each.
text = report(
    {"cards": 1000, "consolation": [{"cards": 999, "prize": TRILLION}]},
    shares={"jackpot_percent": 100},
    expenses={"setup": TRILLION, "weekly": TRILLION},
    takings=[{"from_jackpot": 0, "weekly": TRILLION}],
    opening_jackpot=TRILLION,
    loss_limit_percent=99.9999,
)
assert "AFFORDABLE OPENING JACKPOT: NONE" in text
assert "Lowest possible -$2,000,000,000,000,000.00 -$2,001,000,000,000,000.00" in text

# A double deck that pays $1 to $106. The best course lasts 107 weeks, and so pays all $5,671.
text = report(
    {
        "cards": 108,
        "jackpot_cards": 2,
        "consolation": [{"cards": 1, "prize": prize} for prize in range(1, 107)],
    },
    shares={"jackpot_percent": 50},
    takings=[{"from_jackpot": 1001 * row, "weekly": 1000} for row in range(50)],
    loss_limit_percent=0,
)
assert "AFFORDABLE OPENING JACKPOT: $500.00" in text
assert "Highest possible $47,829.00" in text

# The largest deck, with 20 gifts whose million sets all have different totals. A season that lasts
# all 1,000 weeks pays $10,485.75 for them, and nothing or $10 for each of its other 979 misses.
for common, last_week in ((0, "$9,989,514.25"), (10, "$9,979,724.25")):
    gifts = [{"cards": 1, "prize": 2**power / 100} for power in range(20)]
    text = report(
        {"cards": 1000, "consolation": gifts + [{"cards": 979, "prize": common}]},
        shares={"jackpot_percent": 0},
        takings=[{"from_jackpot": 0, "weekly": 10_000}],
        loss_limit_percent=5,
    )
    assert text.endswith(f"{last_week} {last_week}")

# The longest season under way: nearly every week to the year 9999 is entered, and 90,000 of them
# cost a trillion. Half of the deck has been turned, at a trillion a card and a trillion a week.
off = {"called_off": True}
costly = dict(
    shares={"jackpot_percent": 0, "fee_percent": 100},
    expenses={"setup": TRILLION, "weekly": TRILLION},
    takings=[{"from_jackpot": 0, "weekly": TRILLION}],
    opening_jackpot=TRILLION,
    loss_limit_percent=5,
    played=[{**off, "expenses": TRILLION}] * 90_000
    + [off] * 325_000
    + [{"takings": TRILLION, "prize": TRILLION}] * 500,
)
deck = {"cards": 1000, "consolation": [{"cards": 999, "prize": TRILLION}]}
text = report(deck, **costly)
assert "The deck now has 500 cards" in text
assert "Lowest possible -$92,000,000,000,000,000.00 -$92,001,000,000,000,000.00" in text

# Any more is refused, and doesn't overflow.
costly["played"] = [{**off, "expenses": TRILLION}] * 415_000
refusal = run(deck, **costly)
assert refusal.returncode == 1 and "too much to count" in refusal.stderr, refusal.stderr
