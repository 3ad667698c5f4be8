#!/usr/bin/env python3
"""The built program exits with 3, and says why, however its report is lost."""
import os
import subprocess
from pathlib import Path

EXAMPLE = Path(__file__).parent.parent / "examples" / "queen-of-hearts.json"


def expect_lost(output):
    run = subprocess.run([os.environ["PROGRAM"], EXAMPLE], stdout=output, stderr=subprocess.PIPE)
    assert run.returncode == 3, run
    assert run.stderr.startswith(b"jackpot: the report is incomplete: "), run


# A pipe whose reader has gone.
reader, writer = os.pipe()
os.close(reader)
expect_lost(writer)

# A file that isn't open for writing.
expect_lost(open(os.devnull))

# A full disk, on the systems that can imitate one.
if os.path.exists("/dev/full"):
    expect_lost(open("/dev/full", "w"))
