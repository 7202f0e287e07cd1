# Notes

## Open questions
- **Should a last line with no line ending be refused?** It's accepted, as many editors leave it so.
  But a file that's cut off in `sale corn 1200 bu at 4.3275` can then be read as `sale corn 1200`.
- **Should more names count as the same?** Two items that look alike get a row each if an accent
  was typed in two ways, or one has an invisible mark. And the Turkish `Işık` and `IŞIK` are two
  members, since pairing `ı` with `I` would also make one member of `Sıla` and `Sila`.
- **Should a line such as `1200.5 bu at 4.3275` be rounded to cents?** The spec rounds only
  division, and asks for exact totals, so the product keeps all its places. Parts must add up
  exactly, so the parts of such a total have those places too. A bookkeeper who wants cents writes
  the invoiced amount, as in `1200.5 bu for 5195.16`.
- **How large are the cooperative's ledgers?** The spec doesn't say, so `--compare` times the files
  that it's given, and no made-up ones. The program is tuned for about 100,000 entries a ledger.
- **How large is too large?** Four limbs hold 36 digits, and 128 bits hold 38. Both forms stop at
  36, so that they refuse the same results.

## Rules that must always hold
1. I get the same digits whichever form does the work.
2. Sums, differences and products are exact. Only division rounds.
3. Division rounds half to even at my ledger's scale: 0.125 becomes 0.12, and 0.135 becomes 0.14.
4. A result that's too large is refused by both forms, and never wraps. One that fits isn't refused.
5. The parts of a split add up exactly to the amount.
6. Nobody's part is a whole last place away from their exact share.
7. A line that can't be read stops the report. It's never skipped or rounded to fit.
8. A `#` that touches the word before it never hides the rest of an entry.
9. A quantity below 0 never adds money to the sales or the bills.
10. `--compare` credits each time, and each win, to the form that earned it.

## Other rules
- A sum has the places of whichever side has more, and a product has those of both. They all count
  toward the 36 digits, even if they come out as zeros, and so does the 0 of `0.5`. Zeros at either
  end of a number as it's written don't count.
- A row's entries are added up in the file's order, and the sales and the bills in their rows'
  order. A running total has to fit too.
- An item has a row for each unit, and another for its entries with no quantity. Items and units
  must be spelled the same, case included, to share a row. Rows are in order of first appearance.
- A row whose quantities add up to 0 has no unit price.
- A loss is split as a gain is.
- If two parts lost the same by rounding, the member who is listed first gets the spare cent.
- Shares must be more than 0. A member can't be listed twice, even in different case, or with
  characters that don't show, such as a zero-width space.
- Words are separated by spaces, tabs, CR or a form feed, but not by a no-break space.
- Lines may come in any order. There's at most one `scale`, and a `split` needs a member.
- If any file is refused or can't be read, no report is printed. Only the first problem is named.
- `--compare` calls a form faster only if it wins by over 5%, in more rounds than chance explains,
  and has the lower median, which is the time that's printed. If the forms ever disagreed, it would
  panic.
