# Notes

## Open questions about the spec

- **Can two books carry the same receipt number?** The spec says that a number is never counted
  twice, so a book whose numbers overlap another's is refused. Books that all start at 1 would need
  a receipt to be named by its book too.
- **Can a collector hand in more than their stubs show?** The money is real and a stub may be late,
  so it's recorded. The outstanding amount goes below zero, and that's an open question until it's
  explained.
- **Does a household that paid part of its promise get another visit?** No. The spec says that one
  that has paid never appears on the list, so any stub ends its visits.
- **Is every contribution cash?** The spec names no other kind. Enter a cheque or a UPI payment as a
  stub, and as money handed in.

## Rules that must always hold

1. Every receipt number is exactly one of used, spoiled, blank or missing, and is never counted
   twice.
2. A collector's receipted cash equals cash handed in plus cash outstanding, to the paisa.
3. Passing a book on doesn't make me answer for the cash that someone else collected.
4. A household that has paid or declined is never on the visit list, and one whose promise is due
   always is.
5. A skipped receipt is asked about every evening until it's explained.
6. What I entered is saved whole or not at all, and a correction never erases what was there.
