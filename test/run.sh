#!/bin/sh
set -eu
# Tries what a simulated machine can't show: real processes that race, and a real full device.

"$PROGRAM" sheet - > /dev/null <<SHEET
collector Arjun
lane Kalighat
book 1 1-50
give 1 Arjun
SHEET

# Every stub is entered twice at once, and exactly one of the two has to count.
for number in $(seq 1 20) $(seq 1 20); do
  { "$PROGRAM" enter stub "$number" 101 Kalighat "$number" 2>> refused >> accepted || true; } &
done
wait
[ "$(grep -c '^Entry' accepted)" = 20 ]
[ "$(grep -c 'is already used' refused)" = 20 ]
"$PROGRAM" cash | grep -q '^Arjun  *₹2,020  *₹0  *₹2,020$'

# Lost output has its own exit code, so that nobody enters the money a second time.
if [ -c /dev/full ]; then
  code=0
  "$PROGRAM" enter cash Arjun 2000 > /dev/full 2> lost || code=$?
  [ "$code" = 3 ]
  grep -q 'was carried out' lost
  "$PROGRAM" cash | grep -q '^Arjun .* ₹20$'
fi
