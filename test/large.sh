#!/bin/sh
# Plans a year for a coast of 1,000 beds, and has the check pass the printed plan.
set -eu
. "$(dirname "$0")/scratch.inc"
. "$project/test/expect.inc"

awk 'BEGIN {
  print "{\"surveyed_on\": \"2027-03-01\", \"curves\": {\"wrack\": {"
  print "\"biomass\": [0, 2000, 4000], \"seasons\": ["
  print "{\"on\": \"01-15\", \"growth\": [0, -1, -4]}, {\"on\": \"07-15\", \"growth\": [0, 12, 0]}"
  print "]}}, \"beds\": ["
  for (n = 0; n < 1000; n++) {
    printf "{\"name\": \"b%d\", \"neighbors\": [\"b%d\"], ", n, (n + 1) % 1000
    printf "\"biomass\": %d, \"floor\": 1200, ", 900 + n * 37 % 2500
    printf "\"recovery_days\": %d, \"curve\": \"wrack\"}%s\n", 30 + n * 7 % 90, (n < 999 ? "," : "")
  }
  print "]}"
}' > shore.json

# Asks for more than there is, and saves the plan in the file $1. The rest are options.
plan_short() {
  saved=$1
  shift
  expect_exit 1 "$PROGRAM" plan shore.json --target 9000000 --csv "$@"
  mv out "$saved"
  test "$(grep -E '^b[0-9]+ ' err | cut -d ' ' -f 1 | sort -u | wc -l)" = 1000
  harvest=$(sed -n 's/^Short by .* kg: \([0-9.]*\) of .*/\1/p' err)
}

# Takes the latest plan's file, and then any options.
expect_approved() {
  expect_exit 0 "$PROGRAM" check shore.json "$@"
  expect_text out "The plan is safe. It takes $harvest kg"
}

# The least harvests here are what the planner got when they were set. Raise them when it improves.
plan_short plan.csv --through 2028-02-29
test "${harvest%.*}" -ge 2391074
expect_approved plan.csv

# With that year's cuts made, the next year's plan has to be safe as the second half of one plan.
plan_short next.csv --made plan.csv --through 2029-02-28
test "${harvest%.*}" -ge 1565605
expect_approved next.csv --made plan.csv
tail -n +2 next.csv | cat plan.csv - > both.csv
expect_exit 0 "$PROGRAM" check shore.json both.csv

# A crew that lands 15 tonnes a day, from the 1st to the 5th and the 15th to the 19th of each month,
# is kept busy on all 120 days. The plan's days are added up here, as well as by the check.
echo from,through,kg > days.csv
for year in 2028 2027; do
  for month in 01 02 03 04 05 06 07 08 09 10 11 12; do
    echo "$year-$month-01,$year-$month-05,15000"
    echo "$year-$month-15,$year-$month-19,15000"
  done
done >> days.csv

crew='--days days.csv --min-cut 200'
plan_short plan.csv $crew --through 2028-02-29
expect_text err 'Short by 7200000.000 kg'
grep -qxF 'Full working days: 120 of 120.' err
expect_approved plan.csv $crew
tail -n +2 plan.csv | tr -d . | awk -F , '
  $1 !~ /-(0[1-5]|1[5-9])$/ || $3 < 200000 { exit 1 }
  (grams[$1] += $3) > 15000000 { exit 1 }
'

# In bags of 12.345 kg, a day has room for 1,215 of them, and the crew lands them all.
plan_short plan.csv $crew --bag 12.345 --through 2028-02-29
expect_text err ': 1799901.000 of 9000000.000 kg'
grep -qxF 'Full working days: 120 of 120.' err
expect_approved plan.csv $crew
tail -n +2 plan.csv | tr -d . | awk -F , '$4 * 12345 != $3 + 0 { exit 1 }'
