#!/bin/sh
set -eu
# Runs every command of the built program on a collection far larger than a neighborhood's.
# RECEIPTS=999999 tries every number that there is.
receipts=${RECEIPTS:-50000}

# Books of 100 go to 200 collectors. Every tenth receipt is skipped, and its household promises.
awk -v receipts="$receipts" 'BEGIN {
  for (i = 0; i < 200; i++) print "collector C" i "\nlane L" i
  for (n = 1; n <= receipts; n++) {
    book = int((n - 1) / 100)
    if (n % 100 == 1) {
      print "book", book, n "-" (n + 99 > receipts ? receipts : n + 99)
      print "give", book, "C" book % 200
    }
    if (n % 10 == 5) print "promise L" n % 200, n, "--at", n % 12 + 1 "pm"
    else { print "stub", n, "101.50 L" n % 200, n; stubs++ }
  }
  printf "cash C0 0.50\n"
  printf "%.2f\n", stubs * 101.5 - 0.5 > "outstanding"
  print receipts - stubs > "skipped"
}' > sheet.txt

timed() {
  start=$(date +%s)
  "$PROGRAM" --evening 2027-09-20 "$@" > out
  echo "$1 took $(( $(date +%s) - start )) s"
}

timed sheet sheet.txt
timed cash
[ "$(awk '/^Total/ { gsub(/[^0-9.]/, "", $4); printf "%.2f", $4 }' out)" = "$(cat outstanding)" ]
timed questions
[ "$(grep -c 'Where is receipt' out)" = "$(cat skipped)" ]
timed visits
[ "$(grep -c '^  ' out)" = "$(cat skipped)" ]
timed enter spoiled 5
timed fix 403 stub 1 51 L1 1
timed strike 403
timed report
timed books
timed book 0
timed log

# One book has every number, all seen blank. Half of it is then disputed, and the rest reopened.
rm puja.json
printf '%s\r' '# One book' 'collector A' 'collector B' 'lane L' 'book 1 1-999999' 'give 1 A' \
  'spoiled 500000' 'blank 1-499999' 'blank 500001-999999' 'give 1 B --next none' > sheet.txt
timed sheet sheet.txt
grep -q 'Where are receipts 500001-999999? Book 1 was with A' out
"$PROGRAM" enter stub 499999 51 L 1 2>&1 | grep -q 'say who wrote it with --by'
timed enter blank 500001-999999
"$PROGRAM" enter return 1 --next none 2>&1 | grep -q 'receipt 999999 was seen blank'
timed fix 9 give 1 B --next 500001
timed enter return 1 --next none
grep -q 'Where are receipts 500001-999999? Book 1 was with B' out

# Every receipt is paid by UPI and bounces. The odd ones are from one household, and stay bounced.
# The even ones are repaid by cheque, and clear.
rm puja.json
awk -v receipts="$receipts" 'BEGIN {
  print "collector A\nlane L\nbook 1 1-" receipts "\ngive 1 A"
  for (n = 1; n <= receipts; n++) print "stub", n, "1 L", (n % 2 ? 1 : n), "--upi U" n
  for (n = 1; n <= receipts; n++) print "bounced", n
  for (n = 2; n <= receipts; n += 2) print "repaid", n, "--by A --cheque 7\ncleared", n
}' > sheet.txt
bounced=$(( (receipts + 1) / 2 ))
timed sheet sheet.txt
timed bank
[ "$(grep -c ', bounced$' out)" = "$bounced" ]
[ "$(grep '^Collected' out | tr -cd 0-9)" = $(( receipts - bounced )) ]
timed visits
[ "$(tr , '\n' < out | grep -c 'bounced on receipt')" = "$bounced" ]
timed report
timed book 1
timed fix 5 stub 1 2 L 1 --upi U1
timed enter repaid 1 --by A
grep -q 'A has ₹2 outstanding' out
"$PROGRAM" fix 5 stub 1 2 L 1 --upi "U$(echo "$receipts" | sed 's/./ &/g')" 2>&1 |
  grep -q "is already entered for receipt $receipts,"
"$PROGRAM" --evening 2027-09-19 enter cleared 3 2>&1 | grep -q 'repaid on 2027-09-20'
first_repaid=$(( 2 * receipts + 5 ))
"$PROGRAM" strike "$first_repaid" 2>&1 | grep -q "entry $(( first_repaid + 1 )) would no longer fit"
timed fix "$first_repaid" repaid 2 --by A --cheque 8
timed fix $(( first_repaid + 1 )) return 1 --next none
grep -q '^It was: 2 cleared$' out
