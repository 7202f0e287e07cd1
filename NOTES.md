# Notes

## Rules that must always hold
1. I get the same digits whichever form does the work.
2. Sums, differences and products are exact. Only division rounds, and it rounds half to even at my
   ledger's scale.
3. A result that's too large is refused by both forms, and never wraps. One that fits isn't refused.
4. The parts of a split add up exactly to the amount, and nobody's is a whole last place away from
   their exact share. Under a minimum, that's their share of Shared among the members who remain,
   and 0 for someone who's left out.
5. A line that can't be read stops the report. It's never skipped, rounded to fit, or cut short by a
   `#` that touches the word before it.
6. A number is never taken for a unit.
7. A quantity below 0 never adds money to the sales, the bills or a member's deliveries.
8. Two spellings that match, as README.md says names do, are never two members.
9. A payout neither makes nor loses money: Net plus the splits' amounts is exactly Fraction plus
   Reserve plus all Advances and Pay, less all Owes.
10. Every Pay and Owes is a whole number of the scale's last place, so I can write the check.
11. No Part in a payout is above 0 and below the minimum.
12. Two members with the same figure in the Delivered or Shares column are both left out by the
    minimum, or both remain.
13. `--compare` credits each time, and each win, to the form that earned it, so neither gains from
    the order in which they're timed.

## Other rules
### Reading a ledger
- Words are separated by spaces, tabs, CR or a form feed, but not by a no-break space.
- Lines may come in any order. There's at most one `scale`, and a `split` needs a member.
- Shares must be more than 0.
- Only 0 to 9 are digits, so another script's numerals can be a unit.
- When members' names are matched, a no-break space at either end is ignored, and so is how an
  accent was typed. Inside a name, two spaces don't match one.

### Which problem is named
- If any file is refused or can't be read, no report or payout is printed. Only the first problem is
  named. A line that can't be read comes before one that needs a member who isn't there, and both
  come before a problem with a figure.
- A line whose unit is a number is refused for that, even if its quantity or its price is wrong too.
- Of the advances, the splits and the minimum that have a part of a last place, a payout names the
  earliest line. The minimum counts even if Shared is 0 or a loss.

### A report's rows
- An item has a row for each unit, and another for its entries with no quantity. Rows are in order
  of first appearance.
- Items and units share a row only if they're spelled the same, down to their capitals and how an
  accent was typed.
- A row whose quantities add up to 0 has no unit price.

### The limit of 36 digits
- Both forms stop at 36 digits, though 128 bits hold 38, so that they refuse the same results.
- A sum has the places of whichever side has more, and a product has those of both. They all count
  toward the 36 digits, even if they come out as zeros, and so does the 0 of `0.5`. Zeros at either
  end of a number as it's written don't count.
- Every running total has to fit, but may dip below 0. A row's entries are added up in the file's
  order, and so are a member's deliveries, whatever their units, their advances and their parts of
  the splits. The sales, the bills and a payout's Totals go down their columns. Pay adds Part and
  Splits before it takes off Advances.
- The quantities of deliveries are never added up, and a report doesn't work out their values. So
  only `--payout` refuses a delivery whose quantity times its price is too large.
- In the reserve's product, the cut net has all the scale's places. A loss has no such product.
- A minimum never makes a figure too large. One that would need more than 36 digits at the scale is
  simply above everyone's proportion.

### `--compare`
- A form is called faster only if it wins by over 5%, in more rounds than chance explains, and its
  median, which is the time that's printed, is lower by at least 0.01 us.
