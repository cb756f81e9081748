# puja

`puja` is a command for the treasurer of a neighborhood's Durga Puja collection. Volunteers go door to
door with paper receipt books, and each evening you enter the stubs, promises and money that they
bring back. It then prints what each collector still holds, what has reached the bank, which receipts
are unexplained, and where to go back tomorrow.

Build it with `stet build -o tmp/puja`, and put `tmp/puja` on your PATH. The examples on this page
follow one another, so run them in order, starting in an empty folder.

## An evening

List the volunteers, lanes and books once, and give the books out:

```sh
puja enter collector Arjun
puja enter collector Mita
puja enter lane "Lake Road"
puja enter book 1 101-150
puja enter give 1 Arjun
```

Then enter what happened, one `puja enter` at a time or as a sheet, which may be a file. A sheet has
an entry on each line, skips lines that begin with `#`, and is entered whole or not at all.

```sh
puja --evening 2027-09-20 sheet - <<END
stub 101 501 "Lake Road" 12A
spoiled 102
stub 104 1001 "Lake Road" 14
give 1 Mita --next 105
stub 105 251 "Lake Road" 15
cash Arjun 1000
promise "Lake Road" 16 --at 6pm --name "Mrs Sen" --amount 501
promise "Lake Road" 20 --at morning
declined "Lake Road" 17
END
puja --evening 2027-09-20 report
```

```text
Puja collection, evening of Monday 20 September 2027

Collector  Receipted  Handed in  Outstanding
Arjun         ₹1,502     ₹1,000         ₹502
Mita            ₹251         ₹0         ₹251
Total         ₹1,753     ₹1,000         ₹753

Book  Receipts  With  Used  Spoiled  Blank  Missing
1     101-150   Mita     3        1     45        1

Open questions
  2027-09-20  Where is receipt 103? Book 1 was with Arjun.

Return visits for Tuesday 21 September 2027

Lake Road
  morning  20
  6:00 pm  16  ask for Mrs Sen, promised ₹501
```

You only need `--evening` to catch up on another day. It's today otherwise, or yesterday until 4 am.

Everything is kept in `puja.json` in the current folder, or in `--file PATH`. The exit code is 1 if
an entry is refused, 2 for a wrong command line or trouble with a file, and 3 if the command was
carried out but its output was lost.

`puja cash`, `bank`, `books`, `questions` and `visits` each print one part of the report.
`puja book 1` shows a book's holders and each of its receipts, and `puja log` lists the entries by
number.

## Correcting an entry

To correct an entry, give it again in full, or strike it out. Both commands print what it said just
before, and the log keeps that too.

```sh
puja fix 6 stub 101 551 "Lake Road" 12A
puja strike 14
```

```text
Entry 6 is now: stub 101, ₹551 from 12A Lake Road
It was: stub 101, ₹501 from 12A Lake Road
Arjun has ₹552 outstanding.
Entry 14 is struck out.
It was: 17 Lake Road declined
```

## Words that this page uses

- A **hand-in** is money that a collector gives you. A **handover** is a book changing hands, by
  `give` or `return`.
- A **turn** is one holder's time with a book, from one handover to the next.
- A page is **disputed** if either of two collectors could have written on it. Say that Arjun leaves
  102 blank, you enter it as `blank`, and the book goes to Mita at 104. Page 102 is then disputed
  until you enter it as `blank` again.
- The **first edition** is this program as it was before `--next none` made it ask about the pages
  seen blank at the end of a book. The collections that it saved still open.

## What you can enter

| `puja enter …` | What it says |
|-|-|
| `collector NAME`, `lane NAME` | There's a new volunteer or lane. List it before you use it, so that a misspelling is caught |
| `book NAME FIRST-LAST` | There's a new book. Numbers run from 1 to 999999 |
| `give BOOK COLLECTOR` | A book goes out. If another collector has it, add `--next` with its next blank receipt, or `none`. If you've already entered the new holder's stubs, add `--late` to move them |
| `return BOOK --next NUMBER` | A book comes back. Use `--next none` if it's finished. As in `give`, the blank pages that end it are then asked about |
| `stub NUMBER RUPEES LANE HOUSE` | A receipt was written. It counts for whoever had the book at that number, or for `--by COLLECTOR`. You need `--by` if its page is disputed. It's cash, unless you add `--upi REF` or `--cheque REF` |
| `spoiled NUMBERS` | One receipt, or a range, was crossed out |
| `blank NUMBERS` | You've seen that skipped receipts are still blank. They now count for whoever has the book |
| `lost NUMBERS` | You've given up on receipts. They still count as missing, but aren't asked about |
| `cash COLLECTOR RUPEES` | Money was handed in. The same sum twice in an evening needs `--again` |
| `cleared NUMBER`, `bounced NUMBER` | A receipt's UPI payment or cheque is in the bank, or it failed or never came. Either may follow the other, in date order |
| `repaid NUMBER --by COLLECTOR` | A bounced receipt was paid again in full, and now counts for that collector. It's cash, unless you add `--upi REF` or `--cheque REF` |
| `promise LANE HOUSE` | A household wants a visit tomorrow, or `--on DATE`. It also takes `--at TIME`, `--name`, `--amount` and `--by`. The latest evening's promise counts, in whatever order you enter them |
| `declined LANE HOUSE` | A household won't contribute |
| `question TEXT`, `answer ENTRY TEXT` | There's something else to find out, or you've found it out |

## UPI payments and cheques

UPI payments and cheques are no part of a collector's cash. Each is awaited until you say that it has
cleared or bounced. Two evenings later, Mita brings one of each:

```sh
puja --evening 2027-09-22 sheet - <<END
stub 106 1001 "Lake Road" 13 --upi AX-4471
stub 107 5001 "Lake Road" 16 --cheque 000123
cleared 106
bounced 107
END
puja bank
```

```text
Paid by  Receipted  Cleared  Awaited  Bounced
UPI         ₹1,001   ₹1,001       ₹0       ₹0
Cheque      ₹5,001       ₹0       ₹0   ₹5,001
Total       ₹6,002   ₹1,001       ₹0   ₹5,001

Collected, in cash or cleared: ₹2,804

Not in the bank
  2027-09-22  receipt 107, ₹5,001 from 16 Lake Road by Mita, cheque 000123, bounced
```

Each receipt counts under its latest payment alone, and the report has this section unless its total
is ₹0.

A UPI reference can be entered for only one receipt, though cheque numbers may repeat. Its case,
spaces, punctuation and symbols don't count, and Bengali digits match Western ones. So
`4471 0210 9034` is `447102109034`. Only the zeros that begin a whole number are ignored, so `ax0123`
is `AX 12/3`, but `4471 210 9034` isn't `4471 0210 9034`. References are printed as they were typed.

A household whose receipts are all bounced hasn't paid. Unless it has ever declined, its bounce with
the latest evening counts as its promise for the next day, and within one evening the last entered.
The visit's notes say what bounced.

If you once entered such a payment as cash, `fix` its stub with `--upi` or `--cheque`, and `strike`
the made-up hand-in.

## If catching up or a correction is refused

These rules apply only to what you're entering or correcting now. A saved collection that breaks
them still opens, and you can strike those entries, last first. `puja log` has their numbers.

- **"receipt 101 was cleared, bounced or repaid on 2027-09-25".** A receipt's `cleared`, `bounced`
  and `repaid` entries go in date order, and a fix keeps its entry's date. The same evening is fine,
  and the stub's date and struck-out entries don't count. If the later evening's entry is how the
  payment stands, you can leave the older one out. To put it in, or to mend a wrong date, `strike`
  the receipt's entries back to that place, last first, and enter them again in order, each with its
  `--evening`.
- **"it would clear or bounce a different payment".** A `cleared` or `bounced` belongs to its
  receipt's last stub or `repaid` before it, and no correction of another entry may change that.
  `strike` the receipt's entries back to the one that's named, last first, and make your correction.
  Then bring back those that are still true, in order, by `fix`. You needn't do that to fix a
  payment's reference or collector, or to change it between UPI and cheque.
- **"book 1 changed hands with none left, but receipt 150 was seen blank".** It can't be given or
  returned until you `fix` the `--next` of its first handover that said `none`, as in
  `puja fix 13 return 1 --next 102`. Do the same for any later one that was wrong too. If that page
  was missing or lost at the time, `strike` the book's entries back to that handover, last first, and
  enter them again with the `blank` first. If the book really was finished, `strike` the `blank`, or
  enter what became of the last page. A fixed handover is judged at its own place among the entries.

## Limits, and what you can do

- **There's no entry for a bounced payment that reaches the bank after its receipt was repaid.** Keep
  it in sight by a `question` until the household has its money back.
- **A bounce that's made good on a new receipt stays under "Not in the bank",** and `repaid` then
  counts the money twice. `fix` the new stub as `spoiled`, and enter `repaid` for the bounced receipt.
  If the new receipt has cleared, `strike` that entry first, and enter `cleared` for the repaid one.
- **The question about extra cash closes as soon as any later stubs cover it,** even if they have
  nothing to do with it. A `question` of your own keeps it in sight.
- **An older collection may have one UPI reference on two receipts,** with its digits grouped in two
  ways. It still opens and counts both, and the report doesn't point them out, so look in `puja log`.
  If one payment was receipted twice, `strike` the spare receipt's later entries, last first, and
  `fix` its stub as `spoiled`. If a reference was mistyped, `fix` it. Until then, neither receipt can
  be fixed or repaid with that reference.
- **A skipped page that the next holder uses counts for the last holder.** So does the new holder's
  stub before `--next`, if the handover is `--late`. Enter or `fix` both kinds of stub with `--by`.
- **`--late` doesn't move a stub that has `--by`, or that's from an earlier turn.** If the new holder
  wrote it, `fix` it with `--by` and their name.
- **`--late` does move a stub or a lost receipt beyond a page seen blank,** though it may be the last
  holder's. `fix` that stub with `--by` and their name. If the lost receipt's stub turns up, enter it
  with `--by`.
- **Going on to a receipt beyond a run of pages seen blank doesn't reopen them.** `puja book 1` shows
  which pages are taken to be blank. Check them when you next see the book, and enter any that aren't
  as a stub, or as spoiled or lost. A `question` will remind you.
- **A sheet of hand-ins alone counts again on another evening,** since a collector may hand in the
  same sum daily. Look in `puja log` if you aren't sure that a sheet went in, and `strike` each
  hand-in that went in twice.
- **A listed name that's in use can't be respelled,** apart from its case, spacing and punctuation.
  `fix` it before any entry uses it. After that, go on with the listed spelling, since a second name
  would be another collector, lane or book.
- **A forgotten handover can't go before the latest one.** Enter or `fix` that turn's stubs with
  `--by`, so that the cash is right. Its missing receipts are still put down to the holder before,
  so note who to ask in a `question`.
- **A house that has paid can stay on the visit list under a near spelling.** "No. 16" isn't house
  16, and ৎ typed in the older way (U+09A4 U+09CD U+200D) is another letter. `fix` the spelling. If the
  promise was entered after the stub, that's refused, so `strike` the promise.
- **A promise or a bounce under a mistyped later date outranks the true ones.** The report has its
  house under "Promised for later days". A fix keeps the date, so `strike` the entry, and enter it
  again with the right `--evening`. If the strike is refused, first strike the entry that it names.

## What's proved, and what's only tested

The main rules are proved, which means that a computer has checked them for every possible collection,
and not just for examples. No receipt is counted twice. Each collector's receipted cash is what they
handed in plus what's outstanding, to the paisa. No household that has paid or declined is on the
visit list.

Other things are only tested, which means that they were tried on many examples. They include reading
what you type, deciding which spellings are one name, and printing the report with its totals.
Nothing can check that what you typed is what the paper says.

The rest of this section gives the details. The proofs start from entries that have been read, and
stop at the figures and lists that a report is printed from. They cover every run that finishes, and
take for granted which spellings are one name, and which receipt or book an entry is about.

Some rules are proved **for the whole collection,** whatever has been fixed or struck out. Others are
proved **for one entry at a time.** Each command works the figures out again from the saved entries,
and it's only tested that it takes them all, in order and under their own dates and numbers.

### Receipts and questions

These rules are proved for the whole collection:

- No receipt number is in two books. A book's used, spoiled, blank and missing counts add up to its
  size.
- Each used receipt has exactly one stub entry, and has that entry's amount and household.
- The open questions have each missing receipt that you haven't given up as lost, with its date, and
  no other receipt. They also have any cash handed in beyond a collector's cash stubs.

These are proved for one entry at a time:

- A used or spoiled receipt can't be entered again.
- A receipt that's jumped over, by a later receipt or a handover, becomes missing if nothing was
  ever entered for it. It's asked about until it's entered as a stub, or as spoiled, blank or lost.
- Each of your own questions stays open until it's answered.

These are only tested:

- Pages that were once seen blank are asked about when they're passed over again.
- A receipt goes missing only if it was jumped over, or was left at the end of a finished book.

### Cash

These rules are proved for the whole collection:

- Each used receipt's amount is in exactly one place: one collector's receipted cash, or cleared,
  awaited or bounced, by UPI or by cheque. Together they equal all the stub entries, to the paisa.
- Everyone who is listed, or has any cash, has exactly one balance. The cash stubs that count for
  them equal their hand-ins plus what's outstanding, to the paisa.

These are proved for one entry at a time:

- A stub counts for the collector named by `--by`, or else for whoever had the book at that number.
  If it's cash, it's credited to them and to nobody else.
- Money handed in counts once, for the collector named.

### Handovers

These rules are proved for one entry at a time:

- A handover passes on just the book named. Apart from receipts that have been lost or seen blank,
  it passes on just those from its `--next` on.
- Unless a handover is marked `--late`, it changes nobody's receipted cash, nor who answers for a
  receipt that was already missing, or that a collector had lost. Even a late one never moves a stub
  that was entered or repaid with `--by`.
- A stub for a disputed page can't be entered or fixed without `--by`.
- A `give` or `return` can't be entered for a book that last changed hands with none left, while its
  last page is blank.

These are proved for a book by itself, and only tested for a book in a collection:

- A page is disputed just when its book is given to one collector while it stays blank and counts for
  another, and until it's seen blank again.
- If a book ends in a run of pages seen blank, `--next none` makes them missing from that evening,
  back to where the book last changed hands at most. It reopens no other page.

These are only tested:

- A handover is accepted just when it fits, and a book that's given out without `--next` starts where
  it stopped. A fixed handover of a wrongly finished book is refused.
- A late handover leaves everyone with the cash that they'd have had if it had been entered on time.
  That holds only if you give `--by` for two kinds of stub, and nothing prompts you to: the last
  holder's from `--next` on, and the new holder's before it.
- A receipt that's seen blank counts for whoever has its book, or is next given it. One that was lost
  in an earlier turn stays with its collector through a late handover.

### The bank

These rules are proved for the whole collection:

- The receipts that aren't in the bank are just those that are awaited or bounced.
- A `cleared`, `bounced` or `repaid` can't be entered or fixed out of date order with any of those
  three that now stands for its receipt, whether that comes before it or after.
- A stub or a `repaid` can't be entered or fixed with a UPI reference that any entry now gives for
  another receipt. Two references are one if they differ only in spaces, punctuation or symbols,
  though which characters those are is only tested.
- Even in an older collection, no two receipts have one UPI reference with its digits grouped in the
  same way.

This is proved for one entry at a time:

- A UPI payment or a cheque is awaited, and then stands as the last `cleared` or `bounced` that you
  entered says. `repaid` gives a bounced receipt its new payment and collector.

This is only tested:

- UPI references that differ in a letter or a digit, leading zeros aside, are two. Every reference of
  up to six characters from `ab012-` is compared with a plain reading of it.

### Visits

This rule is proved for the whole collection:

- A household is never on the visit list if it has declined, or has a stub that isn't bounced. The
  list has every other household whose promise is due, once, and nothing else.

These are proved for one entry at a time:

- A promise sets its household's day and time, unless it has one from a later evening. Only another
  entry about that household changes them.
- A bounce counts as a promise for the next day, if the calendar has one. That's so even while the
  household has another payment, so a bounce from an earlier evening never takes its place.

These are only tested:

- A visit keeps the latest name, amount and collector that were promised.
- Promises or bounces make the same report in whatever order their evenings are entered. The rule for
  merging two evenings' promises is proved to ignore their order, but it isn't proved to be the rule
  that gives a visit its details.

### Entering and correcting

These rules are proved for the whole collection:

- Entering, fixing and striking never erase what an entry said before. A fix or a strike changes
  what just that entry says.
- No fix or strike changes which stub or `repaid` another entry's clearing or bounce belongs to.

These are proved for one entry at a time:

- A stub, `cleared`, `bounced` or `repaid` is accepted whenever it fits the rules, if it's dated before
  the calendar's last day.
- The figures take any spoiled, blank or lost receipt, hand-in, promise or `declined` that fits the
  rules. It's only tested that the command has no other reason to refuse one.

These are only tested:

- A new name, an answer or a correction is accepted just when it fits.
- A refusal names the right date or entry, and a correction says what its entry was.
- Two spellings of a house, lane, collector, book or UPI reference are one, and names that differ in
  a letter or a number are two.
- Commands and sheets are read as they were typed, and all that's printed is right, including the
  totals, the order of the bank's list, and the grouping and notes of visits. Random evenings compare
  each line of the report with a plain model's, across three collectors, two lanes, two books and
  several dates, and they space and punctuate every name at random.

### The saved file

It's proved that a command saves in at most one step, and that one which only prints doesn't save.

These rules are only tested:

- A collection reads back as it was saved.
- A command is saved whole or not at all through a kill, a power cut or a failing disk. A refused one
  saves nothing, and two at once act as if one ran after the other.
- A collection that the first edition saved opens with the same cash for each collector, and a stub
  that's already saved needs no `--by`.
- A collection that has one UPI reference on two receipts, in two groupings, opens with the same cash.
- A collection that was saved with payments out of date order, or with a handover of a wrongly
  finished book, opens with the same figures and takes unrelated entries and corrections.

Every run checks that names, amounts and receipt numbers are valid, and that each saved entry still
fits with those before it. A saved entry isn't checked again for a disputed page, for another
receipt's UPI reference in a different grouping, or for the rules under "If catching up or a
correction is refused".
