#!/bin/sh
# Tries --save on a real disk, with real kills, locks, pipes and links. Each check is a function
# that starts in an empty folder of its own, and they're listed at the end.
set -eu

fail() { echo "$1"; exit 1; }

# Saves a new game in the folder `game`, with any options that are given.
new_game() { "$PROGRAM" --save game "$@" < /dev/null > out; }

# Starts a sitting in `game`, and waits for its first prompt.
start_sitting() {
  mkfifo keys
  : > screen
  "$PROGRAM" --save game < keys > screen &
  sitting=$!
  exec 3> keys
  for _ in $(seq 300); do grep -q '^\[day ' screen && return || sleep 0.1; done
  fail "no prompt"
}

# Ends that sitting's input, and expects it to end well.
end_sitting() {
  exec 3>&-
  wait $sitting || fail "the sitting didn't end well"
}

expect_seven_files() { [ "$(ls -A game | wc -l)" = 7 ] || fail "$1: $(ls -A game)"; }

expect_under_10_mb() { [ "$(cat "$@" | wc -c)" -lt 10000000 ] || fail "the folder is too large"; }

moves() { yes "$(printf 'travel e\nsleep\nbeach\ntake crank')" | head -n "$1"; }

# A run that's killed resumes after the last move that it answered, or the one after that. So does a
# copy of its folder.
check_kills() {
  probe() { printf 'tapes\nmap\nsleep\nsleep\n'; }

  # Prints what a game answers to the commands on standard input, without its opening.
  replies() { "$PROGRAM" --seed 7 --power-cuts 50 "$@" | sed -n '/^\[day /,$p'; }

  # Whether `resumed` is the end of a game that makes this many moves and then the probe, and never
  # stops.
  is_resumed_after() {
    { moves "$1"; probe; } | replies | tail -c "$(wc -c < resumed)" | cmp -s - resumed
  }

  for delay in 0.003 0.01 0.02 0.04 0.08 0.15 0.3; do
    rm -rf game
    moves 100000 | timeout -s KILL $delay "$PROGRAM" --seed 7 --power-cuts 50 --save game > out || :

    # The kill may take a moment to land, and the folder is in use until it has.
    [ ! -d game ] || flock game true
    answered=$(grep -c '^\[day .*\] > .' out || :)
    rm -rf backup && mkdir backup
    for file in game/*; do [ ! -e "$file" ] || cp "$file" backup/; done
    probe | replies --save game > resumed
    probe | replies --save backup | cmp -s - resumed || fail "a copy differs after $delay s"
    [ -s resumed ] || fail "no resume after $delay s"
    is_resumed_after "$answered" || is_resumed_after $((answered + 1)) ||
      fail "a different game after $delay s"
  done
}

# A second run is refused while the first is waiting for a command.
check_second_run() {
  new_game
  start_sitting
  status=0
  timeout 10 "$PROGRAM" --save game < /dev/null > out 2> error || status=$?
  end_sitting
  [ $status = 1 ] && [ ! -s out ] && grep -q 'in use' error || fail "a second run wasn't refused"
}

# Files that go or change during a sitting are written again, even if they keep their size and time.
check_damage_during_a_sitting() {
  start_sitting
  cp -Rp game sound
  rm game/game.world game/game.state game/A.tape
  mkfifo game/A.tape
  printf 'Dear Maud' | dd of=game/E.tape bs=1 seek=1000000 conv=notrunc 2> error
  touch -r sound/E.tape game/E.tape
  end_sitting
  diff -r sound game || fail "the files weren't written again"
}

# A pipe or a link in a tape's place is damage, and its night replaces it.
check_pipe_and_link() {
  new_game --power-cuts 0
  rm game/A.tape game/B.tape
  mkfifo game/A.tape
  echo 'Dear Maud' > letter
  ln -s ../letter game/B.tape
  printf 'sleep\nsleep\n' | timeout 20 "$PROGRAM" --save game > out
  [ "$(grep -c '^Tape [AB] is damaged' out)" = 2 ] || fail "a pipe or a link passed for a tape"
  "$PROGRAM" --save game < /dev/null > out
  ! grep damaged out && [ "$(cat letter)" = 'Dear Maud' ] || fail "a pipe or a link wasn't replaced"
  expect_seven_files "replacing a pipe and a link left files behind"
}

# A night that can't be saved isn't answered. Nothing is left of it later.
check_failed_save() {
  new_game --power-cuts 0
  status=0
  (ulimit -f 100; echo sleep | "$PROGRAM" --save game > out 2> error) || status=$?
  [ $status = 1 ] && [ -s error ] && ! grep blocks out || fail "an unsaved night was answered"
  moves 100 | "$PROGRAM" --save game > out
  expect_seven_files "files pile up"
}

# With single nights, the folder is at its largest when it has one night's drafts: a tape, the world
# and the state.
check_size_during_a_night() {
  moves 100 | "$PROGRAM" --save game --power-cuts 0 > out
  expect_under_10_mb game/* game/A.tape game/game.*
}

# A long sleep can draft every tape, but leaves no more behind than one night does.
check_size_after_long_sleeps() {
  printf 'sleep 100\nsleep 100\nsleep 100\n' | "$PROGRAM" --save game --seed 7 > out
  [ "$(grep -c ' blocks$' out)" = 200 ] || fail "the long sleeps weren't of 10 nights, 90 and 100"
  expect_seven_files "a long sleep left files behind"
  expect_under_10_mb game/*
}

for check in \
  check_kills \
  check_second_run \
  check_damage_during_a_sitting \
  check_pipe_and_link \
  check_failed_save \
  check_size_during_a_night \
  check_size_after_long_sleeps
do
  echo "$check"
  mkdir "$check"
  (cd "$check"; "$check")
done
