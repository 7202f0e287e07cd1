#!/usr/bin/env python3
"""Runs a year of 800 members and 100,000 deliveries through the built program, $PROGRAM, and checks
every figure of its payout against Python's own arithmetic, with and without a minimum."""
import os
import random
import subprocess
from fractions import Fraction

MEMBERS = 800
DELIVERIES = 100_000

rng = random.Random(1)
names = [f"{rng.choice(['Ana', 'Zoë', 'Margarethe'])}-{at}" for at in range(MEMBERS)]
shares = [rng.randint(1, 900) for _ in names]
lines = ["reserve 12.5"]


def number(limit, places):
    return f"{rng.randrange(limit)}.{rng.randrange(10**places):0{places}}"


def spelled(at):
    return rng.choice([names[at], names[at].upper(), names[at] + "\u200b"])


def split(whole, weights):
    total = sum(weights)
    exact = [Fraction(whole * 100 * weight, total) for weight in weights]
    cents = [int(share) for share in exact]
    by_loss = sorted(range(len(weights)), key=lambda at: cents[at] - exact[at])
    for at in by_loss[: int(whole * 100) - sum(cents)]:
        cents[at] += 1
    return [Fraction(part, 100) for part in cents]


# The first ten members deliver nothing.
net, delivered = 0, [0] * MEMBERS
for _ in range(DELIVERIES):
    at, quantity, price = rng.randrange(10, MEMBERS), number(2000, 2), number(14, 4)
    lines.append(f"delivery {spelled(at)} {quantity} bu at {price}")
    lines.append(f"sale corn {quantity} bu at 4.3275")
    delivered[at] += Fraction(quantity) * Fraction(price)
    net += Fraction(quantity) * Fraction("4.3275")

advances = [0] * MEMBERS
for _ in range(3 * MEMBERS):
    at, paid = rng.randrange(MEMBERS), rng.choice(["", "", "-"]) + number(500_000, 2)
    lines.append(f"advance {spelled(at)} {paid}")
    advances[at] += Fraction(paid)

wholes = [number(900_000, 2) for _ in range(12)]
lines += [f"split dividend {whole}" for whole in wholes]
splits = [sum(parts) for parts in zip(*(split(Fraction(whole), shares) for whole in wholes))]

rng.shuffle(lines)
lines += [f"member {name} {held}" for name, held in zip(names, shares)]
with open("year", "w", encoding="utf-8") as ledger:
    ledger.write("\n".join(lines))


def run(*arguments):
    return subprocess.check_output([os.environ["PROGRAM"], "--payout", *arguments]).decode()


cut = Fraction(int(net * 100), 100)
reserve = round(cut / 8, 2)  # This rounds half to even.
shared = cut - reserve


def checked_payout(file, weights):
    payout = run(file)
    rows = [
        [words[0], *map(Fraction, words[1:])]
        for words in map(str.split, payout.splitlines())
        if words and words[0] not in ("Payout", "Member")
    ]

    top = [["Net", net], ["Fraction", net - cut], ["Reserve", reserve], ["Shared", shared]]
    assert rows[:4] == top

    parts = split(shared, weights)
    due = [part + extra - paid for part, extra, paid in zip(parts, splits, advances)]
    pay, owes = [max(each, 0) for each in due], [max(-each, 0) for each in due]
    columns = [delivered, parts, splits, advances, pay, owes]
    assert rows[4:-1] == [list(row) for row in zip(names, *columns)]
    assert rows[-1] == ["Total", *map(sum, columns)]
    return payout


payout = checked_payout("year", delivered)

# Several files are read in chunks, on several cores.
assert run(*["year"] * 5) == "\n".join([f"== year ==\n\n{payout}"] * 5)

assert run("--compare", "year").startswith(payout + "\nBoth forms gave the same digits.\n")

# This minimum is about the average Part, and is in the last part of the file.
minimum, all_delivered = int(shared / MEMBERS), sum(delivered)
with open("bylaws", "w", encoding="utf-8") as ledger:
    ledger.write("\n".join(lines + [f"minimum {minimum}"]))

remaining = [0 if shared * each / all_delivered < minimum else each for each in delivered]
assert 100 < remaining.count(0) < MEMBERS - 100
fewer = checked_payout("bylaws", remaining)
assert run("bylaws", "year") == f"== bylaws ==\n\n{fewer}\n== year ==\n\n{payout}"
assert run("--compare", "bylaws").startswith(fewer + "\nBoth forms gave the same digits.\n")
