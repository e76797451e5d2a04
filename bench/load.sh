#!/bin/sh
# The load that the program is tuned for: twenty games of a thousand days, and one of twenty
# thousand. To compare two builds, run `stet profile OLD NEW --command 'sh bench/load.sh'`.
set -eu

for seed in $(seq 1 20); do "$PROGRAM" --auto 1000 --seed "$seed"; done
"$PROGRAM" --auto 20000 --seed 21
