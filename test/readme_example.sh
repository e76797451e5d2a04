#!/bin/sh
# Checks that the example of play in README.md runs exactly as it's shown.
set -eu

sed -n '/^    \[day 22, vault\] > tapes$/,/^    The reels slow/s/^\(    \)\{0,1\}//p' \
  "$(dirname "$0")/../README.md" > example
grep -q 'The reels slow' example || { echo "README.md has no example"; exit 1; }
sed -n 's/^\[day .*\] > //p' example > commands

# A pipe's lines aren't echoed, so each reply comes straight after its prompt.
awk '/^\[day / { sub(/> .*/, "> "); printf "%s", $0; next } { print }' example > expected
"$PROGRAM" --seed 1 < commands | sed -n '/^\[day /,$p' | diff expected -
