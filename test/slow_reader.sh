#!/bin/sh
# Changes the ledger while `issue` is printing to a slow reader.
set -eu

agreement() {
  echo '{"client": "'"$1"'", "currency": "USD", "staff": {}, "rates": [],
    "projects": {"Atlas": {"phases": {}, "tasks": {}}}}' > "$1.json"
}

# Issues $3 expenses to the ledger $2.
issue() {
  client=$1 ledger=$2
  awk -v count="$3" 'BEGIN {
    print "date,project,description,amount"
    for (n = 1; n <= count; n++) print "2026-03-02,Atlas,Train " n ",5"
  }' > spent.csv
  shift 3
  "$PROGRAM" issue "$client.json" time.csv --expenses spent.csv --ledger "$ledger" --through 2026-03-31 "$@"
}

echo date,person,project,task,minutes > time.csv
agreement Acme
agreement Zenith
issue Acme march 1 --first > invoice
issue Zenith zenith 1 --first > invoice
cp march second
issue Acme second 2 > invoice

# The invoice is more than a pipe holds, so `issue` is still printing when the command $2 runs.
# Then it has to exit with $3.
issue_during() {
  rm -rf books
  mkdir books
  cp march second zenith books
  cp march books/acme
  ln -s acme books/link
  { issue Acme "books/$1" 40000 2> error && echo 0 > code || echo $? > code; } |
    { dd bs=1 count=1 2> /dev/null; (cd books && eval "$2"); cat; } > invoice
  echo "$2: exited with $(cat code)"
  [ "$(cat code)" = "$3" ]
  [ "$3" = 0 ] || grep -q "Don't send this invoice" error
}

for change in 'mv second acme' 'cat second > acme'; do
  issue_during acme "$change" 3
  cmp second books/acme
done

issue_during link 'ln -sf zenith link' 3
cmp march books/acme
cmp zenith books/zenith

issue_during acme 'rm acme' 3
[ ! -e books/acme ]

# A link that stays put is followed, and a copy of the same ledger is no change.
for change in true 'mv march acme'; do
  issue_during link "$change" 0
  [ -L books/link ]
  grep -q 'Train 40000' books/acme
done
