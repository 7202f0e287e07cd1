# Reviews

## 2027-01-07, a second look
**One bug was found,** in the verdict of `--compare`. No wrong figure was found.

### Bug: `--compare` gives 128-bit integers a whole-job win that they didn't earn
**Input.** A ledger of the cooperative's size that has no numbers, so that both forms have the same
work to do:

    yes '# a comment about the harvest here' | head -100000 > comments
    tmp/main --compare comments

**Right answer.** `too close to call`, and `For the whole job, neither form is clearly faster.`
Rule 10 in NOTES.md credits each win to the form that earned it, and a form is called faster only in
more rounds than chance explains. SPEC.md has the maintainer choose a form by this verdict.

**What it did.** It named 128-bit integers in 29 of 30 runs, on four otherwise idle cores:

    Ledger     Lines  Work            Limbs    128-bit  Faster
    comments  100000  whole job   560.52 us  529.02 us  128-bit, 1.06x

    For the whole job, 128-bit integers are faster on 1 of 1 ledger.

It happens on real entries too. To tell an earned win from a false one, each ledger was also given,
turn about, to a scratch build whose only change was that it times the two forms in the other order.
That shouldn't change a verdict. These are the runs in which each form won the whole job:

| Ledger | Runs | As committed | In the other order |
|-|-|-|-|
| `comments` | 30 | 128-bit 29, limbs 0 | 128-bit 0, limbs 30 |
| `comments`, with `STET_CORES=1` | 15 | 128-bit 15, limbs 0 | 128-bit 0, limbs 14 |
| 100,000 lines of `sale corn 1200 bu at 4.3275` | 15 | 128-bit 15, limbs 0 | 128-bit 0, limbs 7 |
| y000.ledger, from bench/make_load.py | 30 | 128-bit 25, limbs 0 | 128-bit 0, limbs 1 |

The false margin is about 8%, so README.md's "the whole job up to 1.1 times as fast" is in doubt
too. Ledgers of 1,000 or 1,000,000 comments didn't show it, and it's far too small to explain the
win of about 1.45x in the arithmetic.

### What else was tried, on the built program
- About 8,000 ledgers of up to 1 MB that were aimed at the quick reader, each alone and named twice,
  on 1 to 16 cores, against a new exact model. They had lines near 64 bytes, thousands of shapes,
  and damage at the edges of blocks, chunks and parts. Every figure, exit code and refused line's
  number agreed. So they did for 65 more under valgrind, which hides AVX-512.
- About 28,000 ledgers with divisions near powers of 2, powers of 10 and the limbs' edges, in both
  forms. None differed or panicked, and their splits' tables lined up, with wide and accented names.
- Signals at random moments, which never gave exit code 0 with part of a report. Output to a
  terminal, a socket, a non-blocking pipe and a closed descriptor, and under a limit on file size.
  A reader and a writer that paused for 70 s.
- Few file descriptors, odd values of `STET_CORES`, odd options and file names, UTF-16, and 100,000
  files on one command line, which took a second.

### For the owner to decide
These are in addition to the five below. Each follows from README.md, and exits 0 with no warning.
1. **A number is accepted as a unit.** `sale lot 7 1200 at 4`, with a two-word item and no unit, is
   7 of the unit `1200`, for 28.00 and not 4800.00. `sale corn 1 200 at 4` is 4.00.
2. **Joining two files can lose an entry.** If one ends in `# end of March` with no line ending, and
   the next begins `sale corn 900`, then `cat` puts that sale in the comment. Refusing a last line
   with no ending, as item 2 below asks, would show up such a file when it's run alone.
3. **`split net 30` gives a second table that's headed `Split of net`,** just as the real net's is.

## 2027-01-07, after the minimum was added
**No bug was found.**

What was tried, on the built program:
- About 18,000 random ledgers of up to 30,000 entries, some damaged, each as a report and as a
  payout, against a new model in exact fractions. They had scales from 0 to 35, figures near 36
  digits, ties, losses, returns, reserves and minimums. The long ones were also named twice, so that
  they were read in chunks, and some 200 runs had `--compare`. Every figure and exit code agreed.
- Odd text: names that are invisible, look alike or hold control characters, a member named `Total`,
  CR LF, byte order marks, NUL bytes, text that isn't UTF-8, and an empty file.
- Files: a pipe, a link, a folder, a missing one, a full disk, and a report fed back in. A file that
  was replaced or overwritten while it was read gave one whole version, or was refused.
- Size: 300,000 tied members, 500,000 items, 300,000 splits, a million deliveries and a line of
  50 MB. Each took about a second or less, and `--compare` on the deliveries took 5 s.

### For the owner to decide
These follow from README.md and NOTES.md, but could hurt. All but the last exit 0 with no warning.
1. **A `#` for pounds or a grade, after a space, turns a quantity into money.**
   `sale calves 1200 # at 1.85` is a sale of 1200.00, and not 2220.00.
   `bill diesel 500 #2gal at 3.10` is a bill of 500.00, and not 1550.00.
2. **A file that's cut short in its last line is often accepted.** `sale corn 1200 bu at 4`, cut to
   `sale corn 1200`, is a sale of 1200.00. With `member Ana 1`, `member Ben 199` and
   `sale corn 1000`, a last line `minimum 10` that's cut to `minimum 1` gives Ana a Part of 5.00.
   Should a last line with no ending be refused, or get a warning?
3. **A member who's listed under two spellings that look alike is paid twice.** With `O'Neil`,
   `O’Neil` and `Ben` at one share each, O'Neil gets 60.00 of 90.00. So it is with `Işık` and `IŞIK`,
   with two kinds of no-break space inside a name, and with a control character such as DEL after
   one, though that's printed as `�`.
4. **A stray minus sign on an amount is taken as written.** `sale corn 100 bu for -400`, perhaps a
   return that lacks its other sign, adds 100 bu and takes off 400.00.
5. **A minimum that leaves everyone out gets the payout refused,** which is the open question in
   NOTES.md. Nobody's Splits or Advances are settled then either. Just above that edge, one member
   takes all: shares of 10, 9, 9 and 9 in 37.00, under `minimum 10`, get 37.00, 0, 0 and 0, as the
   ticket asks.
