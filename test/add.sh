#!/bin/sh
# Adds the library to a new project, as a user would, and runs the example there.
set -eu
. "$(dirname "$0")/scratch.inc"

stet new caller tool empty
cd caller
stet add "$project" coop/shorebeds
sed 's|^import shorebeds|import coop/shorebeds|' "$project/examples/two_beds.stet" > src/main.stet
stet run > printed
grep -qF 'short by 0.000 kg' printed
grep -qF 'west: leaves 1100.000 kg, below the floor of 1200.000 kg' printed
grep -qF "the first day isn't after the latest made cut, on 2027-07-01" printed
grep -qF 'then west on 2027-08-31' printed
grep -qF 'the crew cuts 500.000 kg on 2027-07-01' printed
grep -qF '2027-03-01: not a working day' printed
grep -qxF '2027-03-01,east,500.000,20' printed
