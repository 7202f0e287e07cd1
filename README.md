# farm-ledger
farm-ledger is a command for the bookkeeper of a farm cooperative. It reads a ledger, which is a
text file of sales, bills and members, and prints either a report of the totals or a payout that
says what each member is paid at year's end. Its arithmetic is exact and decimal, so no cent drifts
as it would in floating point.

It can do that arithmetic in two forms, base-10^9 limbs and 128-bit integers, and time both, so that
the maintainer can choose one.

## Getting a report
From the top of this project, build the program and give it a ledger:

    stet build -o tmp/farm-ledger
    tmp/farm-ledger examples/harvest.ledger

That file holds this ledger:

    scale 2
    member Ana 3
    member Ben 2.5
    member Chidi 1

    sale corn 1200 bu at 4.3275    # to the mill
    sale corn 800.5 bu for 3500.19
    sale soybeans 640 bu at 10.125
    bill diesel 940 L at 1.0495
    bill feed 412.80

    split dividend 1000

The report gives each item's total and unit price, the net, and each member's part of the net and of
the dividend:

    Sales     Quantity  Unit    Total  Per unit
    corn        2000.5  bu    8693.19      4.35
    soybeans     640    bu    6480.00     10.12

    Bills   Quantity  Unit   Total  Per unit
    diesel       940  L     986.53      1.05
    feed                    412.80

    Totals    Amount
    Sales   15173.19
    Bills    1399.33
    Net     13773.86

    Split of net  Shares      Part
    Ana              3     6357.17
    Ben              2.5   5297.64
    Chidi            1     2119.05
    Total                 13773.86

    Split of dividend  Shares     Part
    Ana                   3     461.54
    Ben                   2.5   384.61
    Chidi                 1     153.85
    Total                      1000.00

Name several files to get a report on each. The exit code is 1 if a ledger is refused, 2 for a wrong
command line or a file that can't be read, and 3 if the output was lost.

## Getting a payout
Add `--payout` to print what each member is paid, in place of the report:

    tmp/farm-ledger --payout examples/year.ledger

This ledger also says what each member delivered, what they were advanced, and what percent the
cooperative keeps:

    member Ana 3
    member Ben 2.5
    delivery chidi 300.5 bu at 4.1025
    member Chidi 1
    reserve 12.5

    sale corn 1200.5 bu at 4.3275
    sale soybeans 640 bu at 10.125
    bill diesel 940 L at 1.0495
    bill feed 412.80

    delivery Ana 1000 bu at 4.1
    delivery ANA -100 bu at 4.1    # too wet
    delivery Ben 640 bu for 6080
    advance Ana 2000
    advance Ana 500.250
    advance Ben 3000
    advance Ben -250
    advance Chidi 1500
    split dividend 1000
    split grant 100

In its payout, Ana and Ben get a check, and Chidi owes back part of an advance:

    Payout         Amount
    Net       10275.83375
    Fraction      0.00375
    Reserve    1284.48
    Shared     8991.35

    Member    Delivered     Part   Splits  Advances      Pay    Owes
    Ana      3690.00     3015.42   507.69   2500.25  1022.86    0.00
    Ben      6080.00     4968.50   423.07   2750.00  2641.57    0.00
    Chidi    1232.80125  1007.43   169.24   1500.00     0.00  323.33
    Total   11002.80125  8991.35  1100.00   6750.25  3664.43  323.33

| Figure | Meaning |
|-|-|
| Net | The sales less the bills. |
| Fraction | What's left when the net is cut toward zero at the scale. The cooperative keeps it. |
| Reserve | Its percent of the cut net, rounded half to even at the scale. It's 0 for a loss. |
| Shared | The cut net less the reserve. |
| Delivered | The value of a member's deliveries. With no `delivery` line, it's their Shares. |
| Part | Their part of Shared, in proportion to that column, dealt out as a split is. |
| Splits | Their parts of the `split` lines, each by shares as in the report. |
| Advances | What they were already paid. |
| Pay, Owes | Part plus Splits less Advances is Pay. If it's below 0, it's under Owes instead. |

## Writing a ledger
Each line is one of these. A name, an item or a unit is one word, a number looks like `1200.5` or
`-4.3275`, and a `#` starts a comment.

| Line | Meaning |
|-|-|
| `scale PLACES` | The places that division rounds to, from 0 to 35. It's 2 if it's left out. |
| `member NAME SHARES` | Someone who gets a part of the net, and of each split. |
| `sale ITEM AMOUNT` | Money that came in. |
| `sale ITEM QUANTITY UNIT at PRICE` | The same, for exactly the quantity times the price. |
| `sale ITEM QUANTITY UNIT for AMOUNT` | The same, for the amount on the invoice. |
| `bill …` | Money that went out, in any of those three ways. |
| `split NAME AMOUNT` | An amount to share among the members. It doesn't change the net. |
| `delivery MEMBER …` | The value of what a member brought in, in any of a sale's three ways. |
| `advance MEMBER AMOUNT` | Money already paid to a member. One below 0 was paid back. |
| `reserve PERCENT` | What the cooperative keeps, from 0 to 100. At most one, and 0 if left out. |
| `minimum AMOUNT` | The smallest Part that's allotted, 0 or more. At most one, and 0 if left out. |

The last four are for the payout, and change nothing in the report.

## What's proved, in short
Stet's compiler proves that the arithmetic is exact and gives the same digits in both forms, and
that a result which is too large is refused. It proves that the totals are the sums of the entries
that were read, that the parts of a split add up to its amount, and that a payout neither makes nor
loses money.

Those proofs start from what was read, and end before it's laid out. That each line is taken for
what it says, and that each figure is printed in its own cell, is only tested.

The rest of this page has the finer rules, the timings and the details of the proofs. NOTES.md has
the remaining edge cases.

## The finer rules
### Numbers and rounding
A number has at most 36 digits, before and after the point together.

In a report, only a unit price is rounded, half to even, so 0.125 becomes 0.12 and 0.135 becomes
0.14. Totals keep every place, even beyond the scale, and so does a quantity times a price. For
whole cents, write the invoiced amount after `for`.

### Splits
A split rounds each part toward zero, and gives the spare cents to the parts that lost most. A tie
goes to the member who is listed first. If the amount has more places than the scale, so do its
parts. A loss is split as a gain is.

The net is always split, so a `split` can't be named `net`, in any mix of capitals. Only capitals
are ignored in that comparison, so `net` with a zero-width or no-break space after it is accepted,
and its table's heading looks like the net's. Two splits may have the same name.

### Members' names
The MEMBER of a delivery or an advance has to match a `member` line anywhere in the ledger, and two
`member` lines can't match each other.

When names are matched, case, control characters and characters that don't show are ignored, `‘` and
`’` count as `'`, and all of Unicode's spaces count as the same one. Other look-alikes, such as
`Işık` and `IŞIK`, are two members. A name is printed from its `member` line.

### Units
An item may be a number, but a unit can't, so `sale corn 1 200 at 4` is refused. That goes for any
unit that, after one leading `-`, has a digit and nothing but digits, `.` and `,`, such as `1,200`
or `.5`. `50lb`, `m3`, `10-10-10` and `-` are units, so `sale lot 7 1200bu at 4` is still 7 of the
unit `1200bu`.

### Returns
A return is written `-100 bu for -400` or `-100 bu at 4`. A sale, a bill or a delivery whose
quantity is below 0 and whose amount is above 0, such as `-100 bu for 400` or `-100 bu at -4`, is
refused. Any other mix of signs is taken as it's written, such as `-1.5 bu for 0` for shrink, and
`-0` is 0.

### Comments and line endings
A `#` that starts a comment has to be first on its line, or come right after a space, a tab or
anything else that separates words. Any more in that comment are ordinary text. So
`sale calves 1200# at 1.85`, with `#` for pounds, is refused. But `sale calves 1200 # at 1.85` can't
be told from a sale of 1200.00 with a comment, and is read as one. Write `1200 lb at 1.85`.

A line ends with LF or CR LF. A comment with another kind of line break in it, such as CR alone, is
refused, since it could hide an entry. The last line needs no ending, so a file that was cut short
can't always be told from a whole one: `sale corn 1200 bu at 4` may end up as `sale corn 1200`.

### The minimum
With a `minimum`, a member whose proportion of Shared comes to less than it, before any rounding, is
left out and has a Part of 0. So 9.996 is under a minimum of 10, and exactly 10 isn't. That's
decided once, for everyone at the same time, and those who remain then take all of Shared in
proportion to their Delivered or Shares. Someone who's left out keeps their row, their Splits and
their Advances, so a check can still be small. If Shared is 0 or a loss, nobody is left out.

### When a payout is refused
A payout is refused if:
- the report would be, or there's no member;
- an advance, a split or the minimum isn't a whole number of the scale's last place (`5.250` is fine
  at scale 2);
- a member's deliveries add up to less than 0, or there are deliveries and everyone's add up to 0
  (even one `delivery` of 0 makes the Parts go by deliveries);
- the minimum leaves every member out, so that nobody would take Shared (the `minimum` line is
  named);
- a figure, a running total or the reserve's product needs more than 36 digits.

## Timings
### Which form is faster
To time the two forms on a ledger, add `--compare`:

    tmp/farm-ledger --compare examples/harvest.ledger

This works each ledger out in both forms, checks that they agree, prints the reports, and then times
them for about a second a ledger, or a few for a very slow one. Give it your real ledgers, small and
large, since it times no others. It keeps them all in memory until they're timed. With `--payout`
too, it does all that for the payouts. After the report comes a table like this, with your machine's
times:

    Both forms gave the same digits.

    Ledger                   Lines  Work          Limbs  128-bit  Faster
    examples/harvest.ledger     12  arithmetic  0.62 us  0.40 us  128-bit, 1.55x
    examples/harvest.ledger     12  whole job   6.11 us  5.98 us  too close to call

    For the arithmetic, 128-bit integers are faster on 1 of 1 ledger.
    For the whole job, neither form is clearly faster.

The arithmetic is every product, sum, quotient and split, on one core. The whole job also reads the
numbers and lays out the report, on several cores if the ledger is long. Both forms deal out a
split's last few units in the same machine words, as long as all the shares together have at most
nine digits. Each kind of work is timed by itself, in rounds, and the forms take turns to go first.

On one machine, these were the times with limbs divided by those with 128-bit integers, as the
median of 30 runs. Beside each are the runs in which the form that's ahead was called faster.

| Ledger | Arithmetic | Whole job |
|-|-|-|
| examples/harvest.ledger | 1.56 (30) | 1.02 (0) |
| a made-up year of 100,000 entries | 1.43 (30) | 1.03 (0) |
| that year with 100,000 deliveries, and `--payout` | 1.84 (30) | 1.07 (28) |
| 100,000 lines of `sale corn 1200 bu at 4.3275` | 0.98 (2, for limbs) | 1.01 (0) |
| 100,000 comments | 1.00 (0) | 0.98 (0) |

So 128-bit integers do a realistic ledger's arithmetic faster, and a plain run uses them. But a
report's whole job is usually too close to call. The corn sales vary the most: at other times on
the same machine, limbs did their arithmetic about 1.1 times as fast.

### Long ledgers
These commands write 200 yearly ledgers of 3.7 MB, each with 100,000 entries, 800 members and 12
splits, and then report on them all:

    python3 bench/make_load.py tmp/years
    tmp/farm-ledger tmp/years/*.ledger > tmp/reports

On a shared machine with four cores and AVX-512, the reports take about 0.18 s and 15 MB. For one of
those ledgers, `--compare` gives about these times:

| Work | Limbs | 128-bit |
|-|-|-|
| arithmetic | 90 us | 62 us |
| whole job | 1.17 ms | 1.12 ms |

Several files are read at once, on all cores, or as many as `STET_CORES` says. An entry is quickest
to read if it differs from an earlier one only in its digits and its comment, its numbers have at
most eight characters after any sign, and it has fewer than 64 bytes before any comment. Other lines
are read one by one, which takes about twenty times as long. A ledger that's refused, or comes
near the limit of 36 digits, is all read that way. The report is the same either way.

Deliveries and advances are always read one by one, and are kept until their ledger is worked out.
These commands write a year that also has 100,000 deliveries, and pay it out, which takes about
30 ms and 32 MB on the same machine:

    python3 bench/make_load.py tmp/deliveries 1 100000
    tmp/farm-ledger --payout tmp/deliveries/y000.ledger > tmp/payout

The build is guided by src/main.counts. After changing the busiest code, take it again:

    stet build --profile -- bench/train.sh tmp/main

## The proofs in detail
### What's proved
These hold in both forms. A result's digits include all of its places, even those that are zeros.

**Arithmetic.** Each operation has only one right answer, so the forms give the same digits.
- A sum, a difference or a product is exact. It's refused exactly when it needs more than 36 digits.
- A quotient is rounded half to even at the scale. It's refused exactly when it needs more than 36
  digits, or the divisor is 0.

**Splits.**
- The parts add up exactly to the amount, and each is less than one last place from the exact share.
- The spare cents go where the rule for splits says, even in a tie. That leaves only one right
  answer, so the parts are the same in both forms, for shares of any size.

**A ledger's figures.**
- An item's quantity and total are the exact sums of its entries, and its unit price is their
  quotient. Sales and bills each add up their own items, and the net is their difference.
- The net and each split's amount are what's split, by the members' shares.
- With the entries in the file's order, the figures are refused exactly when something needs more
  than 36 digits: one of them, an entry's cost, a running total, the shares' total, or an amount to
  be split once it has the scale's places.

**A payout.**
- It neither makes nor loses money: the net plus the splits' amounts is exactly Fraction plus
  Reserve plus all Advances and Pay, less all Owes.
- Every Pay and Owes is a whole number of the scale's last place. Neither is below 0, and nobody has
  both.
- Net, Fraction, Reserve, Shared, Delivered or Shares, Part, Advances, Pay, Owes and the Totals are
  as described above. The reserve is never below 0, and never more than a net that's above 0.
  Someone who delivered 0 has a Part of 0.
- If Shared is above 0, the minimum leaves out just those whose exact proportion of it is under the
  minimum. Otherwise it leaves nobody out. Those left out have a Part of 0, and the others split all
  of Shared.
- No Part is above 0 and below the minimum. Nobody is left out while a member with the same
  Delivered or Shares, or less, remains.
- The Splits column adds up to the splits' amounts. That each member's is the sum of their own parts
  in the report is only tested.
- There's no payout if there's no member, an advance, a split or the minimum has a part of a last
  place, the deliveries are below 0 for anyone or are 0 for everyone, or everyone is left out. That
  a payout is refused only for the reasons listed above is only tested.

**Numbers.**
- A number is read exactly, and is refused only if it's malformed or needs more than 36 digits.
- Both ways of printing a number write exactly its value, with no needless 0 in front and no `-0`.

**The quick way of reading a long ledger.** It finds the lines in a block of the file, matches each
against earlier entries, and adds up those that match in batches. Each of these stages is proved.
- The lines that it finds in a block are the block's first lines, with none left out.
- A line matches an earlier entry only if it differs in nothing but its numbers' digits, and any
  blanks or comment at its end. It then adds exactly the numbers written on it to a batch.
- A batch's totals have the right sign and places, and joining batches loses nothing.
- As long as every entry reaches its own item just once, batches change no total, and let nothing
  through that would be too large in the file's order.

**Line breaks.** Searching a comment for a line break other than LF or CR LF misses none.

**Comments and returns.** These hold for a line that's read by itself, and for one that matches an
earlier entry.
- A line isn't accepted if its first `#` touches the word before it.
- No sale, bill or delivery has a quantity below 0 and an amount above 0. Once its numbers have been
  read, it's refused for no other mix of signs.

**Units and splits' names.**
- A sale, a bill or a delivery that's read by itself never has a unit that's written as a ledger's
  numbers are, such as `200` or `-4.5`. That `1,200` and `.5` are refused too, and that other units
  are accepted, is only tested.
- No split is named `net`, in any mix of capitals.

**`--compare`.**
- It prints before it times. If it stops at a file that's refused or can't be read, it has printed
  no report and timed nothing. That every such file stops it is only tested.
- The figures that are timed under a form's name are worked out in that form.
- `--payout`, or its absence, is passed on to the work that's timed. That this work then makes a
  payout, and not a report, is only tested.
- A form is called faster only if its time is the lower of the two, by at least 0.01 us. Looking
  each time up by its form's name, and printing it and the winner in the right places, are only
  tested.

Claims are stated in the terms of src/exact.stet, src/fairness.stet, src/numeral.stet,
src/minimum.stet and src/terms/.

### What's checked as it runs
The proofs cover calls that don't panic. These would panic, and not give a wrong figure:
- Long division estimates each digit and then corrects it. That the estimate is close enough to
  correct is checked on every call.
- That no part of a split is too large to hold, and that a batch's sums fit, as they do for any
  ledger of under 10^19 entries.
- That a payout's Fraction, Shared and parts aren't too large to hold, and nor is a proportion
  that's compared with the minimum.
- That the two forms give the same report or payout, on every `--compare`.

### What's only tested
- Splitting a line into words, and taking it for what it says: a sale or a bill, `at` or `for`, the
  scale, the reserve or the minimum. For example, "no Part is under the minimum" is proved, but
  picking up the `minimum` line is tested.
- Which lines are refused, beyond the rules above, which item's row an entry belongs to, and which
  member a delivery or an advance does.
- That every comment is searched for line breaks, and that no member is listed twice.
- The code that joins the quick reader's stages: that it hands every line to one stage or the other
  just once, gives each batch to the right item, and cuts and joins a file's chunks and parts in the
  right places. It's therefore only tested that a whole file gives the same report either way.
- Which figure goes in which cell of a report or a payout, the layout, the messages and the exit
  codes.
- The timings' table and verdicts, on made-up times, so it doesn't matter which form is faster.
- That neither form gains from the order in which they're timed, on made-up machines that favor some
  turns. slow/even_race.py tries it on a real one, and is run by hand.

The tests compare both forms with a model in big integers, and whole reports and payouts with a
model that reads the ledger for itself. They compare the quick ways of reading and printing with
plain ones on made-up and damaged ledgers, and the built program with Python on a ledger of a
million entries and on a year of 100,000 deliveries, with and without a minimum.
