#!/bin/sh
# Gives a program each kind of work that should stay fast, to take src/main.counts from. Work that's
# left out here can get several times slower. Run it from the project's top:
#
#     stet build --profile -- bench/train.sh tmp/main
set -eu

program=$1
load=$(mktemp -d)
trap 'rm -r "$load"' EXIT

python3 bench/make_load.py "$load/years" 10
python3 bench/make_load.py "$load/deliveries" 2 100000
year=$load/years/y000.ledger
paid=$load/deliveries/y000.ledger

{ cat "$paid"; echo "minimum 1000"; } > "$load/minimum"
sed 's/corn/maïs/; s/Ana/Zoë/; s/paid/payé/' "$year" > "$load/accents"
seq 20000 | sed 's/.*/sale corn &123456.789 bu at 4.&0001/' > "$load/long-numbers"
seq 20000 | sed 's/.*/sale item-& & bu for &.25/' > "$load/many-items"
{ seq 20000 | sed 's/.*/member member-& &.5/'; echo "sale corn 123456789"; } > "$load/many-members"
{ cat examples/harvest.ledger; seq 20000 | sed 's/.*/split bonus-& &.25/'; } > "$load/many-splits"

{
  "$program" "$load"/years/*
  "$program" --payout "$load"/deliveries/*
  for name in accents long-numbers many-items; do "$program" "$load/$name"; done
  for name in minimum many-members many-splits; do
    "$program" "$load/$name"
    "$program" --payout "$load/$name"
  done

  # Only --compare works in limbs.
  "$program" --compare "$year" "$load/long-numbers" "$load/many-splits"
  "$program" --compare examples/harvest.ledger examples/year.ledger
  "$program" --compare --payout "$paid" examples/year.ledger
} > /dev/null
