#!/bin/sh
# Runs the built program on a large firm's year: 500 people, 100 projects, 601 rates, and 336,000
# entries that merge into 168,000 daily tasks.
set -eu

awk 'BEGIN {
  printf "{\"client\": \"Acme\", \"currency\": \"USD\", \"increment\": {\"minutes\": 15}, \"staff\": {"
  for (n = 0; n < 500; n++)
    printf "%s\"person %d\": {\"role\": \"analyst\", \"standard_rate\": 180}", (n ? "," : ""), n
  printf "}, \"projects\": {"
  for (n = 0; n < 100; n++)
    printf "%s\"project %d\": {\"phases\": {\"all\": {\"cap\": %d}}, \"tasks\": {\"work\": {\"phase\": \"all\"}}}",
      (n ? "," : ""), n, (n ? 999999 : 1600)
  printf "}, \"rates\": [{\"hourly\": 1}"
  for (n = 0; n < 100; n++) printf ", {\"hourly\": 2, \"project\": \"project %d\"}", n
  for (n = 0; n < 500; n++) printf ", {\"hourly\": 120, \"person\": \"person %d\"}", n
  print "]}"
}' > agreement.json

awk 'BEGIN {
  print "date,person,project,task,minutes"
  for (half = 0; half < 2; half++)
    for (day = 0; day < 336; day++)
      for (n = 0; n < 500; n++)
        printf "2026-%02d-%02d,person %d,project %d,work,25\n", day / 28 + 1, day % 28 + 1, n, n % 100
}' > time.csv

start=$(date +%s)
"$PROGRAM" invoice agreement.json time.csv > invoice
"$PROGRAM" report agreement.json time.csv > report
echo "the invoice and the report took $(( $(date +%s) - start )) s"

# Each daily task's 50 minutes round to an hour at 120, so a project comes to 201,600. The first
# project's cap takes 200,000 off.
grep -Eq '^Amount due +19,960,000\.00$' invoice
grep -Eq '^Original fees, at standard rates +25,200,000\.00$' report
grep -Eq '^  Phase caps +200,000\.00  given away$' report

# An office charge of 2.5% adds 499,000.
sed 's/"rates"/"office_charge_percent": 2.5, "rates"/' agreement.json > charged.json
"$PROGRAM" invoice charged.json time.csv > invoice
grep -Eq '^Amount due +20,459,000\.00$' invoice

# An invoice that couldn't be written mustn't look like a success.
if [ -c /dev/full ]; then
  code=0
  "$PROGRAM" invoice agreement.json time.csv > /dev/full 2> error || code=$?
  [ "$code" = 3 ]
fi
