# Reviews

## 2027-01-08, of e2e0317

**One small bug was found.** This review looked where the one below didn't, on the built program:

- 3,000 random collections with about 44,000 accepted fixes and strikes, of every kind of entry. Each
  was compared with its corrected entries typed afresh, and 2,974 had the same report and books. In
  the other 26, a fresh stub needed `--by`, as NOTES.md allows. No refusal changed the file.
- Several bounces at one house, corrections between a bounce and its clearing, and extra cash over
  several evenings.
- Bengali names with vowel signs and joiners, nearly all of Unicode through the saved file and back,
  options that are cut short or misplaced, the calendar's ends, and time zones either side of 4 am.
- 300 commands killed at random, a limit on file size, a hard link, a dangling link, a private file,
  and closed input and output. Each command was saved whole or not at all.

Below, book 1 (101-150) starts with Arjun, Mita is a collector, and L is a lane.

### Bug

**The last bounce entered doesn't set the visit, if an earlier one has a later date.** The second
line here has the wrong month:

```sh
puja --evening 2027-09-20 enter stub 101 500 L 1 --cheque 7
puja --evening 2027-10-22 enter bounced 101
puja --evening 2027-09-23 enter repaid 101 --by Mita --cheque 8
puja --evening 2027-09-25 enter bounced 101
puja --evening 2027-09-25 visits
```

- **The right answer** has house 1 on the list for the 26th. NOTES.md says that of a household's
  several bounces, its promise is "the last to be entered, whatever their dates", and README.md that
  "the last bounce counts as its promise for the next day".
- **The program** prints "No return visits for Sunday 26 September 2027". The report has the house
  under later days, for 23 October, because of a bounce that has since been repaid.
- It happens with true dates too. After that stub, enter `bounced 101` for 25 September, and catch up
  on `stub 102 300 L 1 --upi X1` for the 21st and `bounced 102` for the 22nd. The visit is due on the
  26th. If both stubs go in before the same two bounces, it's due on the 23rd.

NOTES.md also says that a bounce counts among promises by its evening, which is what the program did.
The two lines disagree here, so the owner may want either.

### Gaps for the owner to decide

Each follows from what README.md or NOTES.md says, but could hurt. The worst come first.

1. **Correcting a `repaid` can count a bounced cheque as collected.** Enter
   `stub 101 5001 L 1 --cheque 7`, `bounced 101`, `repaid 101 --by Mita --cheque 8` and `cleared 101`.
   Then strike the `repaid`, or fix it to be for another bounced receipt. The `cleared` now applies to
   cheque 7, so its ₹5,001 is collected, with no warning. Should that correction be refused?
2. **A question about extra cash closes by itself.** After `stub 101 500 L 1` and `cash Arjun 1000`,
   the extra ₹500 is asked about. The next evening, an unrelated `stub 102 600 L 2` ends the question
   without a word, and Arjun shows ₹100 outstanding while he holds ₹600. If he hands that in, the
   question is back under the new date. Should it stay, with its date, until it's answered?
3. **`strike` and `fix` don't say what they took away.** Entries and receipts both have numbers, so
   one is easily typed for the other. After a cheque's `cleared` and then `bounced`, striking the bounce
   prints just "Entry 8 is struck out.", and the cheque is collected again. A promise goes as quietly,
   and `fix` will turn a `bounced` into a `promise`. Should they print the old entry?
4. **A bounce that's made good on a new receipt can't be closed.** After `bounced 101`, the household
   pays Arjun in cash, and he writes `stub 102 5001 L 1`. Receipt 101 stays under "Not in the bank".
   `repaid 101 --by Arjun` takes it off, but he then owes ₹10,002 for one payment, with no warning.
   Should README.md's limits say what to enter?
5. **A skipped page that the next holder uses counts for the last one.** After stubs 101 and 103 and
   `give 1 Mita --next 104`, she finds 102 blank and writes on it. Unless you first enter `blank 102`
   or add `--by Mita`, `stub 102 500 L 2` is Arjun's cash. Should a missing page need `--by` too?
6. **A house that has paid stays on the visit list under a near spelling.** `promise L 16` isn't ended
   by a stub for "No. 16", and nothing says whether a stub ended a visit. Nor is শরৎ the same house
   when its ৎ is typed in the older way (U+09A4 U+09CD U+200D). Should a stub say that it ends a visit?

## 2027-01-08, of 455b906

**No bug was found.** These were tried on the built program:

- README.md's examples, and odd amounts, dates, options, houses and sheets.
- UPI references with unusual spaces, dashes, invisible characters and other scripts' digits, by
  `enter` and `fix`, and by bringing back a stub that was struck out.
- A saved file that's empty, cut short, another program's or behind a link, the log piped in as a
  sheet, lost output, and 50 commands at once that raced for 25 UPI references.
- About 21,000 random collections, saved by the builds of 35db381 and fc5b020. All opened with the
  same cash.
- About 9,000 random histories of a paper book, with handovers entered on time and some stubs held
  back. Each stub counted for its writer, or was refused until it had `--by`.
- All 999,999 receipts. The slowest sheet took 31 s, and each later command at most 7 s.

### Gaps for the owner to decide

Each follows from what README.md or NOTES.md says, but could hurt. The worst come first. Book 1
(101-150) starts with Arjun, and L is a lane.

1. **Catching up can count a bounced cheque as collected.** After `stub 101 5001 L 1 --cheque 7`,
   enter `bounced 101` for the 25th, and then catch up on `cleared 101` for the 22nd. The report has
   ₹5,001 collected, nothing under "Not in the bank" and no visit, with no warning. Likewise, an old
   sheet with `bounced 101` that goes in again bounces the cheque that repaid it, though that has
   cleared. Should an entry that's dated before the payment's latest one be refused?
2. **A late handover can leave Arjun owing Mita's cash.** He writes 101 and 103, and passes the book
   to her at 104. You enter `blank 102`, her `stub 102 500 L 2` and her stub for 104, and only then
   `give 1 Mita --next 104 --late`. The ₹500 stays with Arjun, and nothing is asked. With the handover
   on time it's hers. A `fix` with `--by Mita` mends it. Should `--late` point out such stubs?
3. **A book that's wrongly returned as finished can hide its next holder's stubs.** After stub 101,
   `return 1 --next none`, `blank 102-150` and `give 1 Mita`, she writes 102 to 109 but brings just
   the first stub. `return 1 --next 110` is refused, as "already past receipt 150". `--next none` is
   accepted, with 103-150 blank and no open question. The way out is to `fix` the first `return`,
   which neither the refusal nor README.md suggests. Should they?
4. **One UPI payment that an older build saved on two receipts still counts twice.** ₹1,001 under
   `4471 2210 9034` and `447122109034`, both cleared, shows as ₹2,002 collected, with no open
   question. README.md's remedy works, once you've found the pair. Should it be an open question?
5. **A promise under a mistyped year outranks every later one.** After `promise L 1` with
   `--evening 2072-09-20`, one for tomorrow is accepted, but isn't in `puja visits`. The report has
   the house under later days, in 2072. `fix` keeps the date, so only `strike` mends it. Should a
   promise that doesn't set the visit's day say so?

These limits were already settled by the owner, and behave as README.md says:

- `blank 102-149`, stub 150 and `return 1 --next none` leave no question about those 48 pages.
- `--late` moves the last holder's stub if it's beyond a page seen blank.
- A sheet of hand-ins alone counts again on another evening.
- A forgotten handover is refused after a later one, and its stubs stay with the holder before.
- A household that declined, and then paid by a cheque that bounced, isn't visited.
- A bounced payment can't be cleared once its receipt has been repaid in cash.
