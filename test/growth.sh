#!/bin/sh
# The time has to grow with the size of the input, and not with one list's size times another's. So
# every list here has 60,000 items at once: people, roles, projects, phases, tasks, rates, volume
# discounts, entries, write-downs and expenses. It's tried with each thing that a rate can name.
set -eu

size=60000

# Prints $1, and then $2 for each item, with the item's number in place of each @.
rows() {
  echo "$1"
  awk -v size=$size -v row="$2" 'BEGIN {
    parts = split(row, part, "@")
    for (n = 1; n <= size; n++) {
      text = part[1]
      for (at = 2; at <= parts; at++) text = text n part[at]
      print text
    }
  }'
}

items() { rows "$1" "$2," | sed '$s/,$//'; }

rows date,person,project,task,minutes '2026-03-02,person @,project @,task @,60' > time.csv
rows date,person,project,task,amount,reason '2026-03-02,person @,project @,task @,10,late' > waived.csv
rows date,project,description,amount '2026-03-02,project @,Train,5' > spent.csv

{
  items '{"client": "Acme", "currency": "USD", "staff": {' \
    '"person @": {"role": "role @", "standard_rate": 180}'
  items '}, "projects": {' \
    '"project @": {"phases": {"phase @": {"cap": 80}}, "tasks": {"task @": {"phase": "phase @"}}}'
  items '}, "volume_discounts": [' '{"above": @, "percent": 10}'
} > terms

# This limits each run's seconds on the processor, so a busy machine doesn't matter.
ulimit -t 10

run() {
  "$PROGRAM" "$1" agreement.json time.csv --write-downs waived.csv --expenses spent.csv > "$1"
}

for fields in person role task project "person role task project"; do
  echo "rates by $fields"
  rate='{"hourly": 100'
  for field in $fields; do rate="$rate, \"$field\": \"$field @\""; done
  { cat terms; items '], "rates": [' "$rate}"; echo ']}'; } > agreement.json

  # Each phase bills its cap of 80. All but the first 1.00 is discounted, and each expense is 5.
  run invoice
  grep -Eq '^Amount due +4,620,000\.10$' invoice
done

run report
grep -Eq '^Billed fees +4,320,000\.10$' report

# So does a ledger, when each of its tasks, write-downs and expenses grows.
issue() {
  "$PROGRAM" issue agreement.json time.csv --write-downs waived.csv --expenses spent.csv \
    --ledger ledger --through 2026-03-31 "$@" > invoice
}

issue --first
grep -Eq '^Amount due +4,620,000\.10$' invoice

# The caps are used up, so only the expenses add anything.
rows date,person,project,task,minutes '2026-03-02,person @,project @,task @,120' > time.csv
rows date,person,project,task,amount,reason '2026-03-02,person @,project @,task @,20,late' > waived.csv
rows date,project,description,amount '2026-03-02,project @,Train,6' > spent.csv
issue
grep -Eq '^Amount due +60,000\.00$' invoice

# Here all the rows are for one daily task and one expense.
for times in 1 2; do
  rows date,person,project,task,minutes "2026-03-03,person 1,project 1,task 1,${times}0" > time.csv
  rows date,person,project,task,amount,reason "2026-03-03,person 1,project 1,task 1,$times,why @" > waived.csv
  rows date,project,description,amount "2026-03-03,project 1,Train,$times" > spent.csv
  issue
  grep -Eq '^Amount due +60,000\.00$' invoice
done

# And here all the write-downs and expenses wait, for the report to list.
rows date,person,project,task,minutes '2026-03-04,person @,project @,task @,60' > time.csv
rows date,person,project,task,amount,reason '2062-03-04,person @,project @,task @,10,late' > waived.csv
rows date,project,description,amount '2062-03-04,project @,Train,5' > spent.csv
"$PROGRAM" report agreement.json time.csv --write-downs waived.csv --expenses spent.csv \
  --ledger ledger --through 2026-03-31 > report
[ "$(grep -c '^  2062-03-04 ' report)" = $((2 * size)) ]
