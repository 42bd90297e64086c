#!/bin/sh
# Prices a large firm's year under a rate for each person on each project: 50,000 rates, and 168,000
# daily tasks.
set -eu

awk 'BEGIN {
  printf "{\"client\": \"Acme\", \"currency\": \"USD\", \"staff\": {"
  for (n = 0; n < 500; n++)
    printf "%s\"person %d\": {\"role\": \"analyst\", \"standard_rate\": 180}", (n ? "," : ""), n
  printf "}, \"projects\": {"
  for (n = 0; n < 100; n++)
    printf "%s\"project %d\": {\"phases\": {\"all\": {}}, \"tasks\": {\"work\": {\"phase\": \"all\"}}}",
      (n ? "," : ""), n
  printf "}, \"rates\": [{\"hourly\": 1}"
  for (n = 0; n < 50000; n++)
    printf ", {\"hourly\": %d, \"person\": \"person %d\", \"project\": \"project %d\"}",
      100 + n % 100, n / 100, n % 100
  print "]}"
}' > agreement.json

awk 'BEGIN {
  print "date,person,project,task,minutes"
  for (day = 0; day < 336; day++)
    for (n = 0; n < 500; n++)
      printf "2026-%02d-%02d,person %d,project %d,work,60\n", day / 28 + 1, day % 28 + 1, n, (n + day) % 100
}' > time.csv

# This limits seconds on the processor, so a busy machine doesn't matter.
ulimit -t 20
"$PROGRAM" invoice agreement.json time.csv > invoice

# Each hour is at 100 plus its project's number, which is 149.50 on average.
grep -Eq '^Amount due +25,116,000\.00$' invoice
