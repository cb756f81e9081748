# Notes

## Rules that must always hold

1. Every receipt number is exactly one of used, spoiled, blank or missing, and is never counted
   twice. No two books share a receipt number.
2. A collector's receipted cash equals cash handed in plus cash outstanding, to the paisa.
3. Passing a book on doesn't make me answer for the cash that someone else collected.
4. A household that has paid or declined is never on the visit list, however its lane and house were
   spaced or punctuated, and one whose promise is due always is. One whose receipts are all bounced
   hasn't paid, so its bounce puts it back on the list unless it has ever declined.
5. A skipped receipt is asked about every evening until it's explained.
6. What I entered is saved whole or not at all, and a correction never erases what was there.
7. Names that differ in a letter or a number are never taken for one.
8. A new stub for a blank page that either of two collectors could have used counts only for the one
   I name.
9. Every saved collection that once opened still opens, with the same cash and bank figures.
10. The order in which I catch up on evenings' promises and bounces never changes the visit list.
11. Every used receipt's amount is in exactly one place: one collector's receipted cash, or cleared,
    awaited or bounced. Together they equal all the stubs, to the paisa.
12. No UPI reference pays for two receipts: I can't enter one for a second receipt by grouping its
    digits differently. Two that were already saved that way both count, because of rule 9.
    References that differ in a letter or a digit, leading zeros aside, are never taken for one.
13. Catching up on an earlier evening never overturns a later evening's `cleared`, `bounced` or
    `repaid`.
14. Correcting one entry never moves another's clearing or bounce to a different payment.

## Other rules that a user would notice

### What I type

- Houses, lanes, collectors and books match whatever their case, spacing, punctuation, symbols or
  leading zeros, and Bengali digits match Western ones. So B.C. 12 and bc12 are one house, and a
  second spelling of a listed name is refused as already listed. A break between two numbers counts,
  so 12/3, 1/23 and 123 are three houses. Each flat needs its own house name, such as 12/3.
- Names sort word by word, as they're printed, so S.N. Roy Road comes before Sarat Road.
- One amount is from ₹0.01 to a hundred crore, and is typed without commas.
- A time needs am or pm, or two digits for the hour, so 6:30 is refused. Morning, afternoon, evening
  and night sort at 6 am, noon, 5 pm and 8 pm.
- In a sheet, quotes go around a whole name or an option's value. Any other quote or backslash is
  part of the name, so D'Souza needs no quotes.
- An option that's given twice is refused, on the command line or in a sheet.
- `repaid` without `--by`, or a REF with no letter or digit, is a wrong command line.

### Books and handovers

- A handover can't be at an earlier receipt than the last one was. Without `--late`, its `--next`
  has to be blank, with no receipt after it that's still being asked about.
- A blank or lost receipt can still get a stub.
- A receipt that a collector has lost stays theirs, with any stub that turns up, when they give up the
  book and at every later handover. It passes on only if the handover in which they give it up is
  `--late`, and the receipt is at or after its `--next`.
- `--late` takes a stub to be from an earlier turn if it was there when the book last changed hands
  without `--late`.
- A page that's seen blank while the treasurer has its book counts for whoever had it before. It then
  goes to the next collector who is given the book, unless that handover makes it missing.
- A page that was seen blank is asked about again if someone goes back to that stretch of blank pages
  and passes over it, or if `--next none` reopens it. Going on from where the book last changed hands
  passes over nothing before that. Whoever gave up the book is asked about reopened pages, even the
  treasurer, and even in a collection of the first edition. But an entry from that edition which went
  back to a reopened page still passes over the blank pages just before it, because of rule 9.
- A page stays disputed even if it goes missing or the book goes back. A fixed stub is judged at its
  own place among the entries, and a saved one without `--by` counts for whoever had the book there.

### Payments

- A UPI reference matches as a name would with all its gaps taken out, even those between numerals
  such as ① or Ⅹ. A number that's all zeros is 0, so A00 is A0, not A. It never clashes with a
  cheque's number. It stays with its receipt after a bounce or a repayment, and can be given again
  for that receipt alone, until the entries that give it are fixed or struck out.
- Handing in more than the stubs show is recorded, and the outstanding amount goes below zero.

### Visits

- A promise stays on the list after its day, until the household pays, declines or promises again.
  A new promise keeps the last one's name, amount and collector unless it gives its own.
- A promise is refused from a household that has paid or has ever declined, and so is `declined` for
  one that has paid. Any household can still pay. If one that declined wants a visit, even after a
  bounce, strike that entry.
- Any stub that isn't bounced ends a household's visits, even for less than it promised or than
  another that bounced.
- Promises count in the order of their evenings, and within one evening as they were entered. Those
  for one later day are printed in the order that their households first promised, counted that way.
- Every bounce counts among those promises, because of rule 10, even if the household had another
  payment then, or it has since been cleared or repaid. It gives no name, amount or collector, and
  spells the house as its stub does. One for 9999-12-31 is no promise, and is refused if it would
  leave a visit to make.

### Order, corrections and refusals

- Apart from the order of promises and bounces, accepted entries take effect as they were entered.
  `--evening` dates an entry and chooses "tomorrow", but a report always includes every entry.
- A fix keeps the entry's number. A fix or a strike is refused if a later entry would no longer fit,
  but not for leaving a saved handover on a wrongly finished book.
- An entry or a fix that's out of date order, or that hands over a wrongly finished book, is refused
  for that, whatever else is wrong with it. A fix that's dated after a later entry names the first
  such entry, and both dates. If a clearing or bounce would move, and another entry wouldn't fit for
  some other reason, the earlier of the two is named.
- A saved collection with an entry that would be refused doesn't open, unless it's for a rule that
  README.md says isn't checked again. The message names that entry, and the file is left as it is.
