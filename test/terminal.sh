#!/bin/sh
# Pastes lines into a real terminal, which hands them over one at a time.
set -eu

if ! script -qec true /dev/null < /dev/null > out 2>&1; then
  echo "it needs util-linux's script" > "$SKIP_FILE"
  exit 0
fi

fail() { echo "$1: $(cat out)"; exit 1; }

count() { grep -cF -- "$1" out || :; }

await() {
  for _ in $(seq 600); do grep -qF -- "$1" out && return || sleep 0.1; done
  fail "no '$1'"
}

# Starts a game whose keys are typed by writing to descriptor 3.
start() {
  rm -f keys
  mkfifo keys
  : > out
  timeout 100 script -qec '"$PROGRAM" --seed 1 --power-cuts 0' /dev/null < keys > out &
  exec 3> keys
  await '[day 22, vault] > '
}

# Waits for the game to end by itself, with its terminal still open.
finish() {
  wait $! || fail "the sitting didn't end well"
  exec 3>&-
}

# The rest of a paste is thrown away, but not its half-typed last line.
start
printf 'sleep 8\nsleep 8\nsleep 8\nbag\nsleep 8\nquit\nsle' >&3
await '[day 32, vault] > '
[ "$(count 'Day 33 breaks')" = 0 ] || fail "a pasted line confirmed the warning"
printf 'ep 8\nquit\n' >&3
finish
[ "$(count 'You hesitate')" = 1 ] && [ "$(count 'Day 33 breaks')" = 1 ] ||
  fail "a line that was entered after the warning didn't confirm it"

# A Ctrl-D that's among those lines still ends the sitting.
start
printf 'sleep 12\nsleep 12\n\004sleep 12\n' >&3
finish
[ "$(count 'You hesitate')" = 1 ] && [ "$(count 'Day 33 breaks')" = 0 ] ||
  fail "a line beside a Ctrl-D confirmed the warning"
