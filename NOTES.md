# Notes

## Open questions about the spec

None.

## Rules that must always hold

1. Every receipt number is exactly one of used, spoiled, blank or missing, and is never counted
   twice. No two books share a receipt number.
2. A collector's receipted cash equals cash handed in plus cash outstanding, to the paisa.
3. Passing a book on doesn't make me answer for the cash that someone else collected.
4. A household that has paid or declined is never on the visit list, however its lane and house were
   spaced or punctuated, and one whose promise is due always is. One whose receipts are all bounced
   hasn't paid.
5. A skipped receipt is asked about every evening until it's explained.
6. What I entered is saved whole or not at all, and a correction never erases what was there.
7. Names that differ in a letter or a number are never taken for one.
8. A new stub for a blank page that either of two collectors could have used counts only for the one
   I name.
9. Every saved collection that once opened still opens, with the same cash and bank figures.
10. The order in which I catch up on evenings' promises and bounces never changes the visit list.
11. Every used receipt's amount is in exactly one place: one collector's receipted cash, or cleared,
    awaited or bounced. Together they equal all the stubs, to the paisa.
12. A bounce puts its household back on the visit list, unless it has ever declined or has a receipt
    that isn't bounced.
13. No UPI reference pays for two receipts: I can't enter one for a second receipt by grouping its
    digits differently. Two that were already saved that way both count, because of rule 9.
14. UPI references that differ in a letter or a digit, leading zeros aside, are never taken for one.
15. Catching up on an earlier evening never overturns a later evening's `cleared`, `bounced` or
    `repaid`.
16. Correcting one entry never moves another's clearing or bounce to a different payment.

## Other rules that a user would notice

- Houses, lanes, collectors and books match whatever their case, spacing, punctuation, symbols or
  leading zeros, and Bengali digits match Western ones. So B.C. 12 and bc12 are one house, and a
  second spelling of a listed name is refused as already listed. A break between two numbers counts,
  so 12/3, 1/23 and 123 are three houses. Each flat needs its own house name, such as 12/3.
- Names sort word by word, as they're printed, so S.N. Roy Road comes before Sarat Road.
- A UPI reference matches as a name would with all its spaces, punctuation and symbols taken out,
  even those between numerals such as ① or Ⅹ. A number that's all zeros is 0, so A00 is A0, not A.
- A UPI reference stays with its receipt after it has bounced or been repaid, and can be given again
  for that receipt alone. Only fixing or striking the entries that give it frees it. A cheque's
  number never clashes with a UPI reference.
- If an older collection has one UPI reference on two receipts, neither may be repaid under it until
  the other's entries are fixed or struck out.
- `repaid` without `--by`, or a REF with no letter or digit, is a wrong command line.
- A `cleared`, `bounced` or `repaid` that's out of date order is refused for that, whatever else is
  wrong with it. A fix that's dated after a later entry names the first such entry, and both dates.
- A bounce counts among a household's promises by its evening, because of rule 10. So the visit
  keeps the name, amount and collector promised before the stub, and a promise from a later evening
  keeps its day and time. Otherwise the house is spelled as on the bounced stub.
- A bounce counts that way even if the household had another payment when it was entered, or it has
  since been cleared or repaid. So the latest evening's sets the visit, and the earliest can be when
  the household first promised. One for 9999-12-31 is no promise, and is refused if it would leave a
  visit to make.
- Handing in more than the stubs show is recorded. The outstanding amount goes below zero, and is
  asked about until it's explained.
- Any stub that isn't bounced ends a household's visits, even for less than it promised or than
  another that bounced.
- One amount is from ₹0.01 to a hundred crore, and is typed without commas.
- A receipt is missing if nothing was entered for it, and a later one in its book was, or the book
  changed hands after it. A blank or lost receipt can still get a stub.
- A receipt that's seen blank while the treasurer has its book goes to the next collector who is
  given the book, unless that handover makes it missing. Until then, it counts for whoever had it
  before.
- A stub needs `--by` once its book has been given to a collector while its page, before their
  starting receipt, stayed blank and counted for a different collector. That lasts until the page is
  seen blank again, even if it goes missing or the book goes back.
- Only the stub that's being entered or fixed is checked for that, and a fixed one at its own place
  among the entries. Any other counts for whoever had the book at that number.
- A receipt that was seen blank is asked about again if someone goes back to that stretch of blank
  pages and passes over it. Going on from where the book last changed hands passes over nothing
  before that.
- `--next none` reopens the unbroken run of pages seen blank that ends the book, back to the start of
  that turn at most. They're missing from that evening, and whoever gave up the book is asked, even
  the treasurer. A run that stops short of the book's last page stays blank.
- That also goes for a collection that was saved before this rule. But an entry from then that went
  back to a reopened page still passes over the blank pages just before it, because of rule 9.
- A handover of a finished book whose last page is seen blank is refused for that, whatever else is
  wrong with it. Correcting an earlier entry isn't refused for leaving a saved handover like that.
- A handover can't be at an earlier receipt than the last one was. Without `--late`, its `--next`
  has to be blank, with no receipt after it that's still being asked about.
- A receipt that a collector has lost stays theirs when they give up the book, unless that handover
  is `--late` and the receipt is at or after its `--next`.
- `--late` doesn't move a stub that was entered with `--by`, nor one that was already there when the
  book last changed hands without `--late`, or whose receipt a collector had lost by then.
- A promise stays on the list after its day, until the household pays, declines or promises again.
  A new promise keeps the last one's name, amount and collector unless it gives its own.
- Promises count in the order of their evenings, and within one evening as they were entered. Those
  for one later day are printed in the order that their households first promised, counted that way.
- A promise is refused from a household that has paid or has ever declined, and so is `declined` for
  one that has paid. Any household can still pay. If one that declined wants a visit, even after a
  bounce, strike that entry.
- A time needs am or pm, or two digits for the hour, so 6:30 is refused. Morning, afternoon, evening
  and night sort at 6 am, noon, 5 pm and 8 pm.
- In a sheet, quotes go around a whole name or an option's value. Any other quote or backslash is
  part of the name, so D'Souza needs no quotes.
- An option that's given twice is refused, on the command line or in a sheet.
- Apart from that order of promises and bounces, accepted entries take effect as they were entered.
  `--evening` dates an entry and chooses "tomorrow", but a report always includes every entry.
- A fix keeps the entry's number and date, and can bring back one that was struck out. A fix or a
  strike is refused if a later entry would no longer fit. If a clearing or bounce would move, and
  another entry wouldn't fit for some other reason, the earlier of the two is named.
- A saved collection with an entry that would be refused doesn't open, unless it's for a rule that
  README.md says isn't checked again. The message names that entry, and the file is left as it is.
