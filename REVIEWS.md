# Reviews

## 2027-01-08, of 455b906

**No bug was found.** These were tried on the built program:

- README.md's examples, and odd amounts, dates, options, houses and sheets.
- UPI references with unusual spaces, dashes, invisible characters and other scripts' digits, by
  `enter` and `fix`, and by bringing back a stub that was struck out.
- A saved file that's empty, cut short, another program's or behind a link, the log piped in as a
  sheet, lost output, and 50 commands at once that raced for 25 UPI references.
- About 21,000 random collections, saved by the builds of 35db381 and fc5b020. All opened with the
  same cash.
- About 9,000 random histories of a paper book, with handovers entered on time and some stubs held
  back. Each stub counted for its writer, or was refused until it had `--by`.
- All 999,999 receipts. The slowest sheet took 31 s, and each later command at most 7 s.

### Gaps for the owner to decide

Each follows from what README.md or NOTES.md says, but could hurt. The worst come first. Book 1
(101-150) starts with Arjun, and L is a lane.

1. **Catching up can count a bounced cheque as collected.** After `stub 101 5001 L 1 --cheque 7`,
   enter `bounced 101` for the 25th, and then catch up on `cleared 101` for the 22nd. The report has
   ₹5,001 collected, nothing under "Not in the bank" and no visit, with no warning. Likewise, an old
   sheet with `bounced 101` that goes in again bounces the cheque that repaid it, though that has
   cleared. Should an entry that's dated before the payment's latest one be refused?
2. **A late handover can leave Arjun owing Mita's cash.** He writes 101 and 103, and passes the book
   to her at 104. You enter `blank 102`, her `stub 102 500 L 2` and her stub for 104, and only then
   `give 1 Mita --next 104 --late`. The ₹500 stays with Arjun, and nothing is asked. With the handover
   on time it's hers. A `fix` with `--by Mita` mends it. Should `--late` point out such stubs?
3. **A book that's wrongly returned as finished can hide its next holder's stubs.** After stub 101,
   `return 1 --next none`, `blank 102-150` and `give 1 Mita`, she writes 102 to 109 but brings just
   the first stub. `return 1 --next 110` is refused, as "already past receipt 150". `--next none` is
   accepted, with 103-150 blank and no open question. The way out is to `fix` the first `return`,
   which neither the refusal nor README.md suggests. Should they?
4. **One UPI payment that an older build saved on two receipts still counts twice.** ₹1,001 under
   `4471 2210 9034` and `447122109034`, both cleared, shows as ₹2,002 collected, with no open
   question. README.md's remedy works, once you've found the pair. Should it be an open question?
5. **A promise under a mistyped year outranks every later one.** After `promise L 1` with
   `--evening 2072-09-20`, one for tomorrow is accepted, but isn't in `puja visits`. The report has
   the house under later days, in 2072. `fix` keeps the date, so only `strike` mends it. Should a
   promise that doesn't set the visit's day say so?

These limits were already settled by the owner, and behave as README.md says:

- `blank 102-149`, stub 150 and `return 1 --next none` leave no question about those 48 pages.
- `--late` moves the last holder's stub if it's beyond a page seen blank.
- A sheet of hand-ins alone counts again on another evening.
- A forgotten handover is refused after a later one, and its stubs stay with the holder before.
- A household that declined, and then paid by a cheque that bounced, isn't visited.
- A bounced payment can't be cleared once its receipt has been repaid in cash.
