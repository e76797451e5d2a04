# Time Travel on Five Tapes

On the night of day 20 the lighthouse on Skerrow was dark, and the ferry Petrel was lost. It's now
day 22, and you run the island's backups. Restoring a tape takes you to the day that's on it, with
whatever is in your bag. But there are only five tapes, every sleep overwrites one, and sometimes
the power fails halfway.

    stet build -o five-tapes
    ./five-tapes                            # play. Type help for the commands, or hint
    ./five-tapes --seed 7 --power-cuts 50   # a repeatable game, with worse luck than the usual 12%
    ./five-tapes --auto 1000                # the automatic player lives a thousand days
    ./five-tapes --auto 13 --watch          # watch it solve the puzzle, which spoils it

The tapes follow the Tower of Hanoi rotation, `A B A C A B A D A B A C A B A E`, which keeps several
recent days and few distant ones:

    [day 22, vault] > tapes
      Tape  Holds   Written   Reused           Next overwritten
      A     day 21  night 21  every 2 nights   tomorrow night
      B     day 18  night 18  every 4 nights   TONIGHT
      C     (torn)            every 8 nights   in 6 nights
      D     day 8   night 8   every 16 nights  in 2 nights
      E     day 16  night 16  every 16 nights  in 10 nights

The drive counts the nights that you sleep, and not the calendar, so the rotation carries on after a
jump, and a future that you've left can be visited until its tape is reused.

## The tapes
The world is one image of 257 blocks of 4 KiB: the story's state, and a 1024 by 1024 island whose
waves and plants change every night. Each block goes to tape in a frame with a label and a CRC-32C.
A write also begins and ends with a one-byte mark, chosen to differ from the tape's last byte, so a
write that stops at any byte leaves the two ends unequal. src/tape.stet has the format.

The tapes are in memory, and nothing is saved when you quit.

## Speed
A night is one pass over the blocks, shared among the cores. Each block is copied to the tape,
checksummed and then grown while it's still in the cache, by the vector code in src/land.stet.

On four cores with AVX-512, a thousand days took 0.05 seconds and 8 MiB, of which the world and the
tapes are 6.1 and the program's code 1.5. A hundred thousand days took no more memory. The 40,000
days of bench/load.sh took 2 seconds, or 7 on one core, which `STET_CORES=1` asks for.

## What's proved
- A finished backup holds exactly the world that you went to sleep in, and a jump that succeeds
  makes the world exactly what its tape holds.
- A backup that's cut short at any byte leaves its tape torn, and a torn tape is refused. A refused
  jump leaves the world as it was.
- A night changes only its own tape, and a jump changes no tape and doesn't move the rotation.
- Each night uses the tape whose turn it is, and no tape is reused before its period is up.

These cover the calls that return. It isn't proved that the program never panics.

## What's only tested
- A finished backup is accepted, and is listed under the right day.
- Other damage, such as a flipped bit or a frame from another era, is refused.
- The puzzle can be solved however often the power fails, and the game is never lost without a
  warning.
- The fast code makes and grows the same island as the plain version in src/plain_land.tests.
- The story, the map, and the time that a thousand days take. Memory was measured by hand.

The automatic player also checks each of its jumps as it runs, against a hash that it took before
the backup, and exits with 1 if any was wrong. It plans its jumps ahead, and only hashes the days
that it will go back to.
