#!/bin/sh
# Has the built program live a thousand days in the full world. The limit only catches a hang, since
# this build may not be optimized. time_and_memory.sh checks the speed.
set -eu

timeout 20 "$PROGRAM" --auto 1000 --seed 1 > out
for line in \
  'World  *1,052,672 bytes in 257 blocks' \
  'Days lived  *1000,' \
  'Petrel saved  *yes' \
  'Backups  *A 500, B 250, C 125, D 63, E 62' \
  'Exact arrivals  *[1-9][0-9]' \
  'Torn tapes refused  *[1-9]' \
  'Wrong jumps  *0$'
do
  grep -q -- "$line" out || { echo "expected '$line', but got: $(cat out)"; exit 1; }
done

# The same seed gives the same game.
"$PROGRAM" --auto 1000 --seed 1 | diff out -

"$PROGRAM" --auto 13 --power-cuts 100 --watch | grep -F 'You have saved the Petrel' > /dev/null
