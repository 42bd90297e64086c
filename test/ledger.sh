#!/bin/sh
# Issues twelve invoices for a large firm's year of 336,000 entries. None of them merge, so the
# ledger is as large as it can be, and each month's export has the whole year.
set -eu

. "$(dirname "$0")/large_firm.inc"

fields='"increment": {"minutes": 15}, "volume_discounts": [{"above": 10000000, "percent": 5}],'
echo '{"hourly": 120}' | agreement 1000 103200 "$fields" > agreement.json

# This limits each run's seconds on the processor, so a busy machine doesn't matter.
ulimit -t 20

year 1000 50 > time.csv
first=--first
for month in 01 02 03 04 05 06 07 08 09 10 11 12; do
  "$PROGRAM" issue agreement.json time.csv --ledger ledger --through "2026-$month-28" $first > invoice
  grep '^Amount due' invoice >> due
  first=
done

# Each entry is an hour at 120, which makes 40,320,000. The cap takes 300,000 off, and the volume
# discount 1,501,000.
[ "$(tr -d ,. < due | awk '{ cents += $3 } END { printf "%.0f", cents }')" = 3851900000 ]

# An invoice that couldn't be written isn't recorded.
year 1000 65 > time.csv
if [ -c /dev/full ]; then
  before=$(cksum < ledger)
  code=0
  "$PROGRAM" issue agreement.json time.csv --ledger ledger --through 2026-12-31 > /dev/full 2> error || code=$?
  [ "$code" = 3 ]
  [ "$(cksum < ledger)" = "$before" ]
fi

# Every task of the year has grown by an increment, for 30.
"$PROGRAM" issue agreement.json time.csv --ledger ledger --through 2026-12-31 > invoice
grep -q '^Invoice 13 ' invoice
[ "$(grep -c ' (late) ' invoice)" = 336000 ]
grep -Eq '^Amount due +9,480,240\.00$' invoice
