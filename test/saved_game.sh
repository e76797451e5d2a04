#!/bin/sh
# Tries --save on a real disk, with real kills, locks, pipes and links.
set -eu

fail() { echo "$1"; exit 1; }

# Prints what a game answers to the commands on standard input, without its opening.
replies() { "$PROGRAM" --seed 7 --power-cuts 50 "$@" | sed -n '/^\[day /,$p'; }

moves() { yes "$(printf 'travel e\nsleep\nbeach\ntake crank')" | head -n "$1"; }
probe() { printf 'tapes\nmap\nsleep\nsleep\n'; }

# The end of a game that makes this many moves and then the probe, and never stops.
unstopped() { { moves "$1"; probe; } | replies | tail -c "$(wc -c < resumed)"; }

# A run that's killed resumes after the last move that it answered, or the one after that. So does a
# copy of its folder.
for delay in 0.003 0.01 0.02 0.04 0.08 0.15 0.3; do
  rm -rf game
  moves 100000 | timeout -s KILL $delay "$PROGRAM" --seed 7 --power-cuts 50 --save game > out || :

  # The kill may take a moment to land, and the folder is in use until it has.
  [ ! -d game ] || flock game true
  answered=$(grep -c '^\[day .*\] > .' out || :)
  rm -rf backup && mkdir backup
  for file in game/*; do [ ! -e "$file" ] || cp "$file" backup/; done
  probe | replies --save game > resumed
  probe | replies --save backup | cmp -s - resumed || fail "a copy differs after a kill at $delay s"
  [ -s resumed ] || fail "no resume after a kill at $delay s"
  unstopped "$answered" | cmp -s - resumed || unstopped $((answered + 1)) | cmp -s - resumed ||
    fail "a different game after a kill at $delay s"
done

# A second run is refused while the first is waiting for a command.
mkfifo keys
"$PROGRAM" --save game < keys > first &
exec 3> keys
for _ in $(seq 300); do grep -q 'You take up' first && break || sleep 0.1; done
status=0
timeout 10 "$PROGRAM" --save game < /dev/null > out 2> error || status=$?
exec 3>&-
wait
[ $status = 1 ] && [ ! -s out ] && grep -q 'in use' error || fail "a second run wasn't refused"

# Files that go or change during a sitting are written again, even if they keep their size and time.
"$PROGRAM" --save mended < keys > first &
exec 3> keys
for _ in $(seq 300); do grep -q '^\[day 22' first && break || sleep 0.1; done
cp -Rp mended sound
rm mended/game.world mended/game.state mended/A.tape
mkfifo mended/A.tape
printf 'Dear Maud' | dd of=mended/E.tape bs=1 seek=1000000 conv=notrunc 2> error
touch -r sound/E.tape mended/E.tape
exec 3>&-
wait $! && diff -r sound mended || fail "the files weren't written again"

# A pipe or a link in a tape's place is damage, and its night replaces it.
"$PROGRAM" --save odd --power-cuts 0 < /dev/null > out
rm odd/A.tape odd/B.tape
mkfifo odd/A.tape
echo 'Dear Maud' > letter
ln -s ../letter odd/B.tape
printf 'sleep\nsleep\n' | timeout 20 "$PROGRAM" --save odd > out
[ "$(grep -c '^Tape [AB] is damaged' out)" = 2 ] || fail "a pipe or a link passed for a tape"
"$PROGRAM" --save odd < /dev/null > out
! grep damaged out && [ "$(cat letter)" = 'Dear Maud' ] || fail "a pipe or a link wasn't replaced"

# A night that can't be saved isn't answered. Nothing is left of it later.
status=0
(ulimit -f 100; echo sleep | "$PROGRAM" --save odd > out 2> error) || status=$?
[ $status = 1 ] && [ -s error ] && ! grep blocks out || fail "a night that wasn't saved was answered"
moves 100 | "$PROGRAM" --save odd > out
[ "$(ls -A odd | wc -l)" = 7 ] || fail "files pile up: $(ls -A odd)"

# The folder is at its largest with a night's drafts in it: a tape, the world and the state.
[ "$(cat odd/* odd/A.tape odd/game.* | wc -c)" -lt 10000000 ] || fail "the folder is too large"

# A long sleep can draft every tape, but leaves no more behind than one night does.
printf 'sleep 100\nsleep 100\nsleep 100\n' | "$PROGRAM" --save long --seed 7 > out
[ "$(grep -c ' blocks$' out)" = 200 ] || fail "the long sleeps weren't of 10 nights, 90 and 100"
[ "$(ls -A long | wc -l)" = 7 ] || fail "a long sleep left files behind: $(ls -A long)"
[ "$(cat long/* | wc -c)" -lt 10000000 ] || fail "the folder is too large after a long sleep"
