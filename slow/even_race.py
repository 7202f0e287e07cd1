#!/usr/bin/env python3
"""Checks that --compare finds no winner when both forms have the same work to do. It takes over a
minute, and needs a machine that's otherwise idle.

    PROGRAM=tmp/farm-ledger slow/even_race.py
"""
import os
import subprocess
from collections import Counter

RUNS = 30
COMMENTS = "# a comment about the harvest here\n" * 100_000


def check_even(ledger, options, works):
    command = [os.environ["PROGRAM"], "--compare", *options, "/dev/stdin"]
    verdicts = {work: Counter() for work in works}
    for _ in range(RUNS):
        rows = subprocess.check_output(command, input=ledger, text=True).splitlines()
        for work in works:
            [row] = [row for row in rows if row.startswith("/dev/stdin") and work in row]
            verdicts[work][row.rsplit(" us ", 1)[1].strip().split(",")[0]] += 1

    # Chance alone may give a win in 1 run of 25.
    for work, counts in verdicts.items():
        print(*options, f"{work}: {dict(counts)}")
        assert counts["too close to call"] >= RUNS - 3


check_even(COMMENTS, [], ["arithmetic", "whole job"])
check_even(COMMENTS + "member Ana 1\n", ["--payout"], ["whole job"])
