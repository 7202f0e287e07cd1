# Notes

## Open questions
- Should a split's name be matched with `net` as members' names are matched? For now only capitals
  are ignored, so `net` with a zero-width or no-break space after it is accepted, and its table's
  heading looks like the net's. Two splits with the same name are accepted too.

## Rules that must always hold
1. I get the same digits whichever form does the work.
2. Sums, differences and products are exact. Only division rounds.
3. Division rounds half to even at my ledger's scale: 0.125 becomes 0.12, and 0.135 becomes 0.14.
4. A result that's too large is refused by both forms, and never wraps. One that fits isn't refused.
5. The parts of a split add up exactly to the amount.
6. Nobody's part is a whole last place away from their exact share. Under a minimum, that's their
   share of Shared among the members who remain, and 0 for someone who's left out.
7. A line that can't be read stops the report. It's never skipped or rounded to fit.
8. A `#` that touches the word before it never hides the rest of an entry.
9. A quantity below 0 never adds money to the sales, the bills or a member's deliveries.
10. `--compare` credits each time, and each win, to the form that earned it.
11. A payout neither makes nor loses money: Net plus the splits' amounts is exactly Fraction plus
    Reserve plus all Advances and Pay, less all Owes.
12. Every Pay and Owes is a whole number of the scale's last place, so I can write the check.
13. No Part in a payout is above 0 and below the minimum.
14. Two members with the same figure in the Delivered or Shares column are both left out by the
    minimum, or both remain.
15. A number is never taken for a unit.
16. Two spellings that match, as README.md says names do, are never two members.
17. Neither form gains from the order in which they're timed.

## Other rules
- A sum has the places of whichever side has more, and a product has those of both. They all count
  toward the 36 digits, even if they come out as zeros, and so does the 0 of `0.5`. Zeros at either
  end of a number as it's written don't count.
- A row's entries are added up in the file's order, and the sales and the bills in their rows'
  order. A running total has to fit too.
- Both forms stop at 36 digits, though 128 bits hold 38, so that they refuse the same results.
- A quantity times a price is never rounded. For cents, write the invoiced amount after `for`.
- An item has a row for each unit, and another for its entries with no quantity. Items and units
  must be spelled the same, case included, to share a row. Rows are in order of first appearance.
- Items that only look alike, such as with an accent that was typed in two ways, get a row each.
- Only 0 to 9 are digits, so another script's numerals can be a unit. A line whose unit is a number
  is refused for that, even if its quantity or its price is wrong too.
- A row whose quantities add up to 0 has no unit price.
- A loss is split as a gain is.
- If two parts lost the same by rounding, the member who is listed first gets the spare cent.
- Shares must be more than 0.
- When names are matched, a no-break space at either end is ignored, and so is how an accent was
  typed. Inside a name, two spaces don't match one.
- Words are separated by spaces, tabs, CR or a form feed, but not by a no-break space.
- Lines may come in any order. There's at most one `scale`, and a `split` needs a member.
- If any file is refused or can't be read, no report or payout is printed. Only the first problem is
  named. A line that can't be read comes before one that names no member, and both come before a
  problem with a figure.
- A member's deliveries are added up in the file's order, whatever their units, and so are their
  advances and their parts of the splits. Pay adds Part and Splits before it takes off Advances, and
  a Total goes down its column. Each of those running totals has to fit, but may dip below 0.
- The quantities of deliveries are never added up, and a report doesn't work out their values. So
  only `--payout` refuses a delivery whose quantity times its price is too large.
- In the reserve's product, the cut net has all the scale's places. A loss has no such product.
- One `delivery` line, even of 0, makes every Part go by deliveries. Splits still go by shares.
- A minimum is compared exactly, and never makes a figure too large. One that would need more than
  36 digits at the scale is simply above everyone's proportion.
- A minimum with a part of a last place gets a payout refused even if Shared is 0 or a loss. If an
  advance or a split has one too, the earliest of those lines is named.
- `--compare` times the files that it's given, and no made-up ones.
- `--compare` calls a form faster only if it wins by over 5%, in more rounds than chance explains,
  and its median, which is the time that's printed, is lower by at least 0.01 us. If the forms ever
  disagreed, it would panic.
