#!/bin/sh
# Checks that the built program still prints the same games. The tests in src/ run parallel loops in
# order, so this tries them on one core and on several.
set -eu

expect_sum() {
  expected=$1
  shift
  "$PROGRAM" "$@" < commands > out
  got=$(cksum < out)
  [ "$got" = "$expected" ] || { echo "$* on $STET_CORES cores: $got, not $expected"; exit 1; }
}

for tape in e a d b c a e b d c; do
  printf 'map\nsleep\nsleep\nmap\nsleep\nsleep\nsleep\nmap\ntapes\ntravel %s\n' $tape
done > commands

for cores in 1 3 4; do
  export STET_CORES=$cores
  expect_sum '3342111844 60662' --seed 1
  expect_sum '3864598783 61425' --seed 18446744073709551615 --power-cuts 50
  expect_sum '2884120911 394524' --seed 2 --auto 1000 --watch
  expect_sum '3005115646 82252' --seed 3 --auto 200 --watch --power-cuts 100
  expect_sum '3037969800 644' --seed 4 --auto 200 --power-cuts 0
  expect_sum '20337126 626' --seed 5 --auto 0
done
