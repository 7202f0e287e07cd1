#!/usr/bin/env python3
"""Runs a ledger of a million entries through the built program, $PROGRAM, with and without
--compare, and checks every figure against Python's own arithmetic."""
import os
import random
import subprocess
from collections import defaultdict
from fractions import Fraction

ENTRIES = 1_000_000
MEMBERS = 500

rng = random.Random(1)
shares = [rng.randint(1, 900) for _ in range(MEMBERS)]
lines = [f"member m{at} {held}" for at, held in enumerate(shares)]

# Quantities are counted in thousandths and prices in ten-thousandths.
quantities, costs = defaultdict(int), defaultdict(int)
for _ in range(ENTRIES):
    side, item = rng.choice([("sale", "corn"), ("sale", "oats"), ("bill", "diesel")])
    quantity, price = rng.randrange(10**9), rng.randrange(10**6)
    lines.append(
        f"{side} {item} {quantity // 1000}.{quantity % 1000:03} u"
        f" at {price // 10000}.{price % 10000:04}"
    )
    quantities[item] += quantity
    costs[item] += quantity * price

with open("large", "w") as ledger:
    ledger.write("\n".join(lines))


def run(*arguments):
    return subprocess.check_output([os.environ["PROGRAM"], *arguments], text=True)


report = run("large")
rows = {words[0]: words[1:] for words in map(str.split, report.splitlines()) if words}

for item in quantities:
    quantity, total = Fraction(quantities[item], 10**3), Fraction(costs[item], 10**7)
    printed_quantity, _, printed_total, printed_price = rows[item]
    assert Fraction(printed_quantity) == quantity, item
    assert Fraction(printed_total) == total, item
    assert Fraction(printed_price) == round(total / quantity, 2), item  # This rounds half to even.

net = Fraction(costs["corn"] + costs["oats"] - costs["diesel"], 10**7)
assert Fraction(rows["Net"][0]) == net

parts = [rows[f"m{at}"][1] for at in range(MEMBERS)]
assert sum(map(Fraction, parts)) == net
for part, held in zip(parts, shares):
    last_place = Fraction(1, 10 ** len(part.split(".")[1]))
    assert abs(Fraction(part) - net * held / sum(shares)) < last_place, part

# Several files are read in chunks, on several cores.
assert run(*["large"] * 5) == "\n".join([f"== large ==\n\n{report}"] * 5)

assert run("--compare", "large").startswith(report + "\nBoth forms gave the same digits.\n")
