# Reviews

## 2027-01-07, after the minimum was added
**No bug was found.**

What was tried, on the built program:
- About 18,000 random ledgers of up to 30,000 entries, some damaged, each as a report and as a
  payout, against a new model in exact fractions. They had scales from 0 to 35, figures near 36
  digits, ties, losses, returns, reserves and minimums. The long ones were also named twice, so that
  they were read in chunks, and some 200 runs had `--compare`. Every figure and exit code agreed.
- Odd text: names that are invisible, look alike or hold control characters, a member named `Total`,
  CR LF, byte order marks, NUL bytes, text that isn't UTF-8, and an empty file.
- Files: a pipe, a link, a folder, a missing one, a full disk, and a report fed back in. A file that
  was replaced or overwritten while it was read gave one whole version, or was refused.
- Size: 300,000 tied members, 500,000 items, 300,000 splits, a million deliveries and a line of
  50 MB. Each took about a second or less, and `--compare` on the deliveries took 5 s.

### For the owner to decide
These follow from README.md and NOTES.md, but could hurt. All but the last exit 0 with no warning.
1. **A `#` for pounds or a grade, after a space, turns a quantity into money.**
   `sale calves 1200 # at 1.85` is a sale of 1200.00, and not 2220.00.
   `bill diesel 500 #2gal at 3.10` is a bill of 500.00, and not 1550.00.
2. **A file that's cut short in its last line is often accepted.** `sale corn 1200 bu at 4`, cut to
   `sale corn 1200`, is a sale of 1200.00. With `member Ana 1`, `member Ben 199` and
   `sale corn 1000`, a last line `minimum 10` that's cut to `minimum 1` gives Ana a Part of 5.00.
   Should a last line with no ending be refused, or get a warning?
3. **A member who's listed under two spellings that look alike is paid twice.** With `O'Neil`,
   `O’Neil` and `Ben` at one share each, O'Neil gets 60.00 of 90.00. So it is with `Işık` and `IŞIK`,
   with two kinds of no-break space inside a name, and with a control character such as DEL after
   one, though that's printed as `�`.
4. **A stray minus sign on an amount is taken as written.** `sale corn 100 bu for -400`, perhaps a
   return that lacks its other sign, adds 100 bu and takes off 400.00.
5. **A minimum that leaves everyone out gets the payout refused,** which is the open question in
   NOTES.md. Nobody's Splits or Advances are settled then either. Just above that edge, one member
   takes all: shares of 10, 9, 9 and 9 in 37.00, under `minimum 10`, get 37.00, 0, 0 and 0, as the
   ticket asks.
