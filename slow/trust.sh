#!/bin/sh
# Fails if any claim rests on unproved library code, which `stet prove` only mentions. To see which
# claims do, look for `assumed` in what `stet prove -v` prints.
set -eu
cd "$(dirname "$0")/.."

verdict=$(stet prove --thorough 2>&1) || { echo "$verdict"; exit 1; }
if echo "$verdict" | grep -F 'unproved library code'; then exit 1; fi
