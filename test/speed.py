#!/usr/bin/env python3
"""Times a year with 1,000 cards and 200 to 1,000 rows of takings against its first row alone.

Each of these plans must take at most five times as long. More rows or a longer season can take more
than that, as "Costly plans" in README.md says.
"""
import json
import os
import random
import resource
import subprocess
from pathlib import Path

EXAMPLE = json.loads((Path(__file__).parent.parent / "examples" / "queen-of-hearts.json").read_text())


def timed(plan):
    """Returns the report, and its processor time, which a busy machine changes least."""
    before = resource.getrusage(resource.RUSAGE_CHILDREN)
    run = subprocess.run(
        [os.environ["PROGRAM"], "-"], input=json.dumps(plan), text=True, capture_output=True
    )
    after = resource.getrusage(resource.RUSAGE_CHILDREN)
    assert run.returncode == 0, run.stderr
    return run.stdout, after.ru_utime + after.ru_stime - before.ru_utime - before.ru_stime


def quick_reports(name, plan, unit):
    """Returns the plan's report without rounding, and with it."""
    _, first_row = timed({**plan, "takings": plan["takings"][:1]})
    reports = []
    for rounding in ({}, {"round_suggestion_to": unit}):
        report, seconds = timed({**plan, **rounding})
        assert seconds <= 5 * first_row, f"{name} {rounding}: {seconds:.2f} s, not {first_row:.2f}"
        reports.append(report)
    return reports


def year_of(kinds, takings, **rest):
    """The example, with a deck of 1,000 and a season of 52 weeks."""
    return {
        **EXAMPLE,
        "deck": {"cards": 1000, "consolation": [{"cards": n, "prize": p} for n, p in kinds]},
        "dates": {"first": "2027-02-05", "final": "2028-01-28"},
        "takings": [{"from_jackpot": jackpot, "weekly": weekly} for jackpot, weekly in takings],
        **rest,
    }


plan = year_of(
    [(100, 20), (50, 50), (25, 100), (10, 250)], [(100 * i, 800 + 2 * i) for i in range(501)]
)
plain, rounded = quick_reports("501 rows", plan, 500)
assert "LARGEST AFFORDABLE OPENING JACKPOT: $27,285.90\n" in plain
assert "At worst you lose $27,057.50, if the season ends in week 1.\nEvery smaller" in plain
assert "SUGGESTED OPENING JACKPOT: $27,000.00\nThe largest affordable is $27,285.90," in rounded

plan = year_of(
    [(200, 20), (100, 50), (50, 100), (20, 250)], [(250 * i, 800 + 5 * i) for i in range(201)]
)
plain, rounded = quick_reports("201 rows", plan, 500)
assert "LARGEST AFFORDABLE OPENING JACKPOT: $6,237.72\n" in plain
assert "At worst you lose $6,210.72, if the season ends in week 1.\nEvery smaller" in plain
assert "SUGGESTED OPENING JACKPOT: $6,000.00\nThe largest affordable is $6,237.72," in rounded

# The cost mustn't depend on the crowd's shape. Each gives the takings for a jackpot of `x`.
rng = random.Random(1)
SHAPES = {
    "rises": lambda x, rise: 800 + rise * x,
    "levels off": lambda x, rise: 800 + 200 * rise * x**0.5,
    "rises and falls": lambda x, rise: 800 + 2 * rise * min(x, 50_000 - x),
    "wobbles": lambda x, rise: 800 + rise * x + rng.uniform(-20, 20),
    "comes late": lambda x, rise: 100 + (3000 + rise * x) * (x > 40_000),
}
for name, shape in 2 * list(SHAPES.items()):
    gap, rise = rng.choice([50, 100, 250]), rng.uniform(0.01, 0.05)
    plan = year_of(
        [(rng.randint(10, 30), prize) for prize in (20, 50, 100, 250)],
        [(x, round(shape(x, rise), 2)) for x in range(0, 50_001, gap)],
        loss_limit_percent=rng.choice([3, 5, 10, 50]),
    )
    quick_reports(f"a crowd that {name}", plan, rng.choice([0.07, 1, 50, 500, 20_000]))
