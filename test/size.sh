#!/bin/sh
# Runs the built program on a large firm's year: 500 people, 100 projects, 601 rates, and 336,000
# entries that merge into 168,000 daily tasks.
set -eu

. "$(dirname "$0")/large_firm.inc"

awk 'BEGIN {
  print "{\"hourly\": 1}"
  for (n = 0; n < 100; n++) printf "{\"hourly\": 2, \"project\": \"project %d\"}\n", n
  for (n = 0; n < 500; n++) printf "{\"hourly\": 120, \"person\": \"person %d\"}\n", n
}' | agreement 500 1600 '"increment": {"minutes": 15},' > agreement.json

year 500 25 > half.csv
{ cat half.csv; sed 1d half.csv; } > time.csv

start=$(date +%s)
"$PROGRAM" invoice agreement.json time.csv > invoice
"$PROGRAM" report agreement.json time.csv > report
echo "the invoice and the report took $(( $(date +%s) - start )) s"

# Each daily task's 50 minutes round to an hour at 120, so a project comes to 201,600. The first
# project's cap takes 200,000 off.
grep -Eq '^Amount due +19,960,000\.00$' invoice
grep -Eq '^Original fees, at standard rates +25,200,000\.00$' report
grep -Eq '^  Phase caps +200,000\.00  given away$' report

# An office charge of 2.5% adds 499,000.
sed 's/"rates"/"office_charge_percent": 2.5, "rates"/' agreement.json > charged.json
"$PROGRAM" invoice charged.json time.csv > invoice
grep -Eq '^Amount due +20,459,000\.00$' invoice

# An invoice that couldn't be written mustn't look like a success.
if [ -c /dev/full ]; then
  code=0
  "$PROGRAM" invoice agreement.json time.csv > /dev/full 2> error || code=$?
  [ "$code" = 3 ]
fi
