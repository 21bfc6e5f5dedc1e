#!/bin/sh
# Adds the library to a new project, as a user would, and runs the example there.
set -eu
library=$(cd "$(dirname "$0")/.." && pwd)
scratch=$(mktemp -d)
trap 'rm -rf "$scratch"' EXIT
cd "$scratch"

stet new caller tool empty
cd caller
stet add "$library" coop/shorebeds
sed 's|^import shorebeds|import coop/shorebeds|' "$library/examples/two_beds.stet" > src/main.stet
stet run > printed
grep -qF 'short by 0.000 kg' printed
grep -qF 'below_floor' printed
