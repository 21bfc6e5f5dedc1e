#!/bin/sh
# Plans a year for 1,000 beds, with one curve as a small table and as a large one. The plans have to
# be the same, and the large table may take at most twice as long.
set -eu
. "$(dirname "$0")/scratch.inc"

# Writes a shore whose curve has a row every $1 days, and $2 levels above 0 kg.
write_shore() {
  awk -v step="$1" -v top="$2" 'BEGIN {
    split("31 28 31 30 31 30 31 31 30 31 30 31", days_in)
    levels = 0
    growth = 5
    for (n = 1; n <= top; n++) {
      levels = levels ", " int(4000 * n / top)
      growth = growth ", 5"
    }
    print "{\"surveyed_on\": \"2027-03-01\", \"curves\": {\"c\": {"
    print "\"biomass\": [" levels "], \"seasons\": ["
    for (month = 1; month <= 12; month++) {
      for (day = 1; day <= days_in[month]; day++) {
        if (passed++ % step) continue
        printf "%s{\"on\": \"%02d-%02d\", \"growth\": [%s]}\n", (rows++ ? "," : ""), month, day, growth
      }
    }
    print "]}}, \"beds\": ["
    for (n = 0; n < 1000; n++) {
      printf "{\"name\": \"b%d\", \"neighbors\": [%s], ", n, (n % 10 ? "\"b" (n - 1) "\"" : "")
      printf "\"biomass\": %d, \"floor\": 1200, ", 900 + n * 37 % 2500
      printf "\"recovery_days\": %d, \"curve\": \"c\"}%s\n", 30 + n * 7 % 90, (n < 999 ? "," : "")
    }
    print "]}"
  }'
}

write_shore 92 4 > small.json
write_shore 1 100 > large.json
printf 'from,through,kg\n2027-03-01,2028-02-29,15000\n' > days.csv

# Saves a plan, its exit code and the processor time that it took, which other work affects less
# than it does the time on the clock.
plan() (
  size=$1
  shift
  "$PROGRAM" plan "$size.json" --target 9000000 --through 2028-02-29 "$@" > "$size.out" \
    || echo "exit $?" >> "$size.out"
  times > "$size.times"
)

milliseconds() { awk -F '[ms]' 'NR == 2 { print int(($1 * 60 + $2) * 1000) }' "$1.times"; }

# Takes the least harvest, and then any options. The two plans run together, under the same load.
compare() {
  least=$1
  shift
  plan small "$@" &
  plan large "$@"
  wait
  cmp small.out large.out
  grep -qxF 'exit 1' large.out
  harvest=$(sed -n 's/^Short by .* kg: \([0-9.]*\) of .*/\1/p' large.out)
  test "${harvest%.*}" -ge "$least"
  echo "$(milliseconds small) ms with the small table, and $(milliseconds large) ms with the large one"
  test "$(milliseconds large)" -le $((2 * $(milliseconds small)))
}

compare 2517911
compare 2354025 --bag 25 --min-cut 200 --days days.csv
