#!/bin/sh
# Plays the built program, $PROGRAM, through a pipe. It runs in an empty folder.
set -eu

expect_text() {
  grep -qF -- "$1" out || { echo "expected '$1', but got: $(cat out)"; exit 1; }
}

printf 'travel c\n\377\376\ntravel e\nsleep\n' | "$PROGRAM" --seed 1 --power-cuts 0 > out
expect_text 'Tape C is torn'
expect_text 'That means nothing here'
expect_text 'Day 16 is safe on tape B'

"$PROGRAM" --help > out
expect_text usage
expect_text '--save FOLDER'
expect_text 'A backup that your way back needs always finishes'

# A folder can't be read as input.
status=0
"$PROGRAM" < . > /dev/null 2> out || status=$?
[ $status = 1 ] || { echo "unreadable input gave exit $status"; exit 1; }
expect_text "five-tapes: \"standard input\": it's a folder"
