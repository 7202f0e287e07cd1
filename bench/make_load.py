"""Writes made-up yearly ledgers of a large cooperative, to time the program on.

    python3 bench/make_load.py FOLDER [YEARS [DELIVERIES]]
"""
import random
import sys
from pathlib import Path

NAMES = "Ana Ben Chidi Dolores Emeka Fatima Gustavo Hiroshi Ingrid Jo Kwame Li Margarethe".split()
CROPS = "corn wheat soybeans oats barley sorghum".split()
GRAINS = [f"{crop}-grade{grade}" for crop in CROPS for grade in (1, 2, 3, 4)]
FUELS = "diesel gasoline propane heating-oil kerosene biodiesel".split()
FEEDS = [f"feed-{number}" for number in range(1, 16)]
OTHERS = """repairs insurance wages rent seed fertilizer vet electricity water freight interest taxes
    storage-fees office equipment-lease""".split()


def entry(rng):
    kind, pick, between = rng.random(), rng.choice, rng.uniform
    if kind < 0.5:
        line = f"sale {pick(GRAINS)} {between(10, 2000):.2f} bu at {between(3, 14):.4f}"
    elif kind < 0.7:
        line = f"bill {pick(FUELS)} {between(20, 2000):.3f} L at {between(0.8, 1.9):.4f}"
    elif kind < 0.85:
        line = f"bill {pick(FEEDS)} {between(0.5, 30):.3f} t for {between(100, 9000):.2f}"
    else:
        line = f"bill {pick(OTHERS)} {between(5, 5000):.2f}"

    if rng.random() < 0.1:
        ticket, invoice = rng.randint(1, 99999), rng.randint(1, 9999)
        line += pick([f"  # ticket {ticket}", " # to the mill", f"  # invoice {invoice}, paid"])
    return line


def dealings(rng, members, deliveries):
    lines = ["reserve 12.5"]
    for _ in range(deliveries):
        quantity, price = rng.uniform(10, 2000), rng.uniform(3, 14)
        lines.append(f"delivery {rng.choice(members)} {quantity:.2f} bu at {price:.4f}")
    return lines + [f"advance {member} {rng.uniform(0, 5e5):.2f}" for member in members]


def ledger(year, deliveries):
    rng = random.Random(year)
    lines = [f"# Ledger for {1826 + year}", "scale 2"]
    for number in range(800):
        shares = rng.randint(1, 5000) / 10
        lines.append(f"member {rng.choice(NAMES)}-{number} {shares:g}")

    entries = [entry(rng) for _ in range(100_000)]
    for number in range(1, 13):
        at = rng.randrange(len(entries))
        entries.insert(at, f"split dividend-{number} {rng.uniform(1e4, 9e5):.2f}")
    if deliveries:
        entries += dealings(rng, [line.split()[1] for line in lines[2:]], deliveries)
        rng.shuffle(entries)
    return "\n".join(lines + entries) + "\n"


folder = Path(sys.argv[1])
folder.mkdir(parents=True, exist_ok=True)
deliveries = int(sys.argv[3]) if len(sys.argv) > 3 else 0
for year in range(int(sys.argv[2]) if len(sys.argv) > 2 else 200):
    (folder / f"y{year:03}.ledger").write_text(ledger(year, deliveries))
