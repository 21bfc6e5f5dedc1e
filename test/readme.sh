#!/bin/sh
# Runs each example in README.md, and compares what it prints with the lines that are shown there.
set -eu
. "$(dirname "$0")/scratch.inc"

mkdir tmp
ln -s "$PROGRAM" tmp/shorebeds
ln -s "$project/examples" examples

# An example is an indented block that begins with a prompt. Each becomes N.command and N.shown.
awk '
  /^    \$ / { name = ++count; blanks = ""; print substr($0, 7) > (name ".command"); next }
  /^$/ { blanks = blanks "\n"; next }
  /^    / && name { print blanks substr($0, 5) > (name ".shown"); blanks = ""; next }
  { name = "" }
' "$project/README.md"

for command in *.command; do
  shown=${command%.command}.shown
  cat "$command"
  sh "$command" > printed || test $? = 1

  # An example may end with a line that has only "…", which stands for the rest.
  if [ "$(tail -n 1 "$shown")" = … ]; then
    { head -n $(($(wc -l < "$shown") - 1)) printed; echo …; } | diff "$shown" -
  else
    diff "$shown" printed
  fi
done
