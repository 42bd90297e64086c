# Generates a large firm and its year, for the scripts that source this file. The firm has 100
# projects, each with the one task "work" in the one phase "all".

# Prints an agreement for $1 analysts, whose standard rate is 180. Its rates are read from standard
# input, one to a line. If $2 isn't empty, it's the first project's cap, and the others have caps
# that they never reach. $3 is any more fields, each followed by a comma.
agreement() {
  awk -v people="$1" -v cap="${2-}" -v fields="${3-}" '
    BEGIN {
      printf "{\"client\": \"Acme\", \"currency\": \"USD\", %s \"staff\": {", fields
      for (n = 0; n < people; n++)
        printf "%s\"person %d\": {\"role\": \"analyst\", \"standard_rate\": 180}", (n ? "," : ""), n
      printf "}, \"projects\": {"
      for (n = 0; n < 100; n++)
        printf "%s\"project %d\": {\"phases\": {\"all\": {%s}}, \"tasks\": {\"work\": {\"phase\": \"all\"}}}",
          (n ? "," : ""), n, (cap == "" ? "" : "\"cap\": " (n ? 999999 : cap))
      printf "}, \"rates\": ["
    }
    { printf "%s%s", (NR > 1 ? ", " : ""), $0 }
    END { print "]}" }'
}

# Prints a time file in which each of $1 people works $2 minutes on each of 336 days. They move on by
# $3 projects a day, or stay on one if that's left out.
year() {
  awk -v people="$1" -v minutes="$2" -v step="${3-0}" 'BEGIN {
    print "date,person,project,task,minutes"
    for (day = 0; day < 336; day++)
      for (n = 0; n < people; n++)
        printf "2026-%02d-%02d,person %d,project %d,work,%d\n",
          day / 28 + 1, day % 28 + 1, n, (n + day * step) % 100, minutes
  }'
}
