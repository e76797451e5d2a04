#!/bin/sh
# Checks rule 7 of NOTES.md: a thousand days take seconds, and little more memory than the world and
# its tapes.
set -eu

if ! /usr/bin/time -f %M -o measured true; then
  echo "it needs GNU time" > "$SKIP_FILE"
  exit 0
fi

# Without --thorough, $PROGRAM isn't optimized and is 60 times slower, so this builds its own.
here=$PWD
(cd "$(dirname "$0")/.." && stet build -o "$here/five-tapes") > log 2>&1 || { cat log; exit 1; }

# Prints the least of three measurements, since a busy machine only ever adds to one.
measure() {
  format=$1
  shift
  : > all
  for _ in 1 2 3; do
    /usr/bin/time -f "$format" -o measured "$@" < commands > /dev/null || exit 1
    awk '{ print $1 + $2 }' measured >> all
  done

  sort -n all | head -n 1
}

expect_at_most() {
  echo "$1: $2, and the limit is $3"
  awk "BEGIN { exit !($2 <= $3) }"
}

for tape in e a d b c; do
  for _ in $(seq 40); do printf 'sleep\nmap\ntapes\ntravel %s\nsleep\n' $tape; done
done > commands

export STET_CORES=1
seconds=$(measure %e ./five-tapes --auto 1000 --seed 1)
expect_at_most 'seconds for a thousand days' "$seconds" 2

# A tighter limit has to move with the machine's speed. A thousand days take about 0.6 of this
# checksum's processor time, and took 2.5 times as much as it before the tuning.
truncate -s 100M zeros
yardstick=$(measure '%U %S' md5sum zeros)
seconds=$(measure '%U %S' ./five-tapes --auto 1000 --seed 1)
expect_at_most 'processor seconds for a thousand days' "$seconds" "2 * $yardstick"

# These are in KiB. The margin is less than a world, so there's no room for a spare copy.
world_and_tapes=6198
margin=896

export STET_CORES=4
code=$(measure %M ./five-tapes --help)
expect_at_most "KiB for the program's code" "$code" 2560
for options in '--auto 1000' '--auto 20000' '--auto 1000 --watch' '--power-cuts 50'; do
  peak=$(measure %M ./five-tapes --seed 1 $options)
  expect_at_most "KiB with $options" "$peak" $((code + world_and_tapes + margin))
done

# A saved game takes no more, whether it's new or resumed.
printf 'sleep\nmap\ntravel e\nbeach\nsleep\n' > commands
peak=$(measure %M sh -c 'rm -rf game && exec ./five-tapes --save game')
expect_at_most 'KiB for a new saved game' "$peak" $((code + world_and_tapes + margin))
peak=$(measure %M ./five-tapes --save game)
expect_at_most 'KiB for a resumed game' "$peak" $((code + world_and_tapes + margin))

# So does the longest sleep, which has to feel instant. A disk's own waits are left out of that.
printf 'sleep 100\nsleep 100\n' > commands
peak=$(measure %M ./five-tapes --save game)
expect_at_most 'KiB for the longest sleep' "$peak" $((code + world_and_tapes + margin))
seconds=$(STET_CORES=1 measure '%U %S' ./five-tapes --save game)
expect_at_most 'processor seconds for a resume and two of the longest sleeps' "$seconds" 0.5
