#!/bin/sh
# Prices a large firm's year under a rate for each person on each project: 50,000 rates, and 168,000
# daily tasks.
set -eu

. "$(dirname "$0")/large_firm.inc"

awk 'BEGIN {
  print "{\"hourly\": 1}"
  for (n = 0; n < 50000; n++)
    printf "{\"hourly\": %d, \"person\": \"person %d\", \"project\": \"project %d\"}\n",
      100 + n % 100, n / 100, n % 100
}' | agreement 500 > agreement.json

year 500 60 1 > time.csv

# This limits seconds on the processor, so a busy machine doesn't matter.
ulimit -t 20
"$PROGRAM" invoice agreement.json time.csv > invoice

# Each hour is at 100 plus its project's number, which is 149.50 on average.
grep -Eq '^Amount due +25,116,000\.00$' invoice
