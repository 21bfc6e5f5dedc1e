#!/bin/sh
# Runs the built program, $PROGRAM, on the example files, and with its output going to a full disk.
set -eu
. "$(dirname "$0")/scratch.inc"
. "$project/test/expect.inc"
examples=$project/examples

expect_exit 0 "$PROGRAM" plan "$examples/cove.json" --target 4000 --through 2027-10-31
expect_text out 'The target of 4000.000 kg is met'

expect_exit 1 "$PROGRAM" plan "$examples/cove.json" --target 9000 --through 2027-10-31
expect_text out 'the recovery of mill-cove'

expect_exit 1 "$PROGRAM" check "$examples/cove.json" "$examples/by-hand.csv"
expect_text out 'mill-cove is recovering for 45 days after its cut on 2027-02-10'

expect_exit 0 "$PROGRAM" project "$examples/cove.json" --through 2027-03-03
expect_text out '2027-03-01,2600.000,1300.000,3100.000'

made=$examples/made.csv
replan='--target 2000 --from 2027-06-01 --through 2027-10-31 --csv'
expect_exit 0 "$PROGRAM" plan "$examples/cove.json" --made "$made" $replan
mv out replanned.csv
expect_exit 0 "$PROGRAM" check "$examples/cove.json" replanned.csv --made "$made"
expect_text out 'It takes 2000.000 kg'

# A plan that wasn't told of the made cuts opens their beds again too soon.
expect_exit 0 "$PROGRAM" plan "$examples/cove.json" $replan
mv out unaware.csv
expect_exit 1 "$PROGRAM" check "$examples/cove.json" unaware.csv --made "$made"
expect_text out 'seal-rock is recovering for 60 days after its cut on 2027-05-21'

days=$examples/days.csv
season='--target 4000 --through 2027-10-31 --csv'
expect_exit 0 "$PROGRAM" plan "$examples/cove.json" --days "$days" --min-cut 200 $season
mv out workable.csv
expect_exit 0 "$PROGRAM" check "$examples/cove.json" workable.csv --days "$days" --min-cut 200
expect_text out 'It takes 4000.000 kg'

# A plan that wasn't told of the working days asks too much of the crew.
expect_exit 0 "$PROGRAM" plan "$examples/cove.json" $season
mv out unworkable.csv
expect_exit 1 "$PROGRAM" check "$examples/cove.json" unworkable.csv --days "$days"
expect_text out "The plan is safe, but can't be worked."

expect_exit 0 "$PROGRAM" plan "$examples/cove.json" --bag 25 $season
expect_text err 'The target of 4000.000 kg is met'
mv out bagged.csv
test "$(awk -F , 'NR > 1 { bags += $4 } END { print bags }' bagged.csv)" = 160
expect_exit 0 "$PROGRAM" check "$examples/cove.json" bagged.csv
expect_text out 'It takes 4000.000 kg'

expect_exit 2 "$PROGRAM" plan missing --target 1 --through 2027-10-31
expect_text err 'no such file or folder'

expect_exit 0 "$PROGRAM" --help
expect_text out usage

# Whichever stream a part of the answer goes to, losing it exits with 3.
output_to_full() { "$@" > /dev/full; }
errors_to_full() { "$@" 2> /dev/full; }

# Takes a command's usual exit code, which a full disk only changes if something was to go there.
expect_losses_noticed() {
  usual=$1
  shift
  expect_exit "$usual" "$@"
  if [ -s err ]; then without_errors=3; else without_errors=$usual; fi
  expect_exit "$without_errors" errors_to_full "$@"
  expect_exit 3 output_to_full "$@"
}

if [ -w /dev/full ]; then
  cove=$examples/cove.json
  for format in '' --csv; do
    expect_losses_noticed 0 "$PROGRAM" plan "$cove" --target 4000 --through 2027-10-31 $format
    expect_losses_noticed 1 "$PROGRAM" plan "$cove" --target 9000 --through 2027-10-31 $format
  done
  expect_losses_noticed 1 "$PROGRAM" check "$cove" "$examples/by-hand.csv"
  expect_losses_noticed 0 "$PROGRAM" project "$cove" --through 2027-03-03
fi
