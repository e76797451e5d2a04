# Time Travel on Five Tapes

This is a small text adventure that you play in a terminal.

On the night of day 20 the lighthouse on Skerrow was dark, and the ferry Petrel was lost in a storm.
It's now day 22, and you run the island's backups. Restoring a tape takes you to the day that's on it,
with whatever is in your bag, so the ferry can still be saved. But there are only five tapes, every
sleep overwrites one, and sometimes the power fails halfway.

## Building and playing
Build the game with the Stet toolchain, and then run it. Type `help` for the commands, or `hint` if
you're stuck.

    stet build -o five-tapes
    ./five-tapes                            # play a new game
    ./five-tapes --seed 7 --power-cuts 50   # a repeatable game, with worse luck than the usual 12%
    ./five-tapes --save game                # keep the game in the folder game, or resume it
    ./five-tapes --auto 1000                # the automatic player lives a thousand days
    ./five-tapes --auto 13 --watch          # watch it solve the puzzle, which spoils it

After its opening, `./five-tapes --seed 1` plays like this:

    [day 22, vault] > tapes
      Tape  Holds   Written   Reused           Next overwritten
      A     day 21  night 21  every 2 nights   tomorrow night
      B     day 18  night 18  every 4 nights   TONIGHT
      C     (torn)            every 8 nights   in 6 nights
      D     day 8   night 8   every 16 nights  in 2 nights
      E     day 16  night 16  every 16 nights  in 10 nights

    [day 22, vault] > travel e
    In the vault, you thread tape E. The walls flicker, block by block, and it is
    the evening of day 16.

    [day 16, vault] > sleep
      B [################################] 257/257 blocks
    Day 16 is safe on tape B. Its copy of day 18 is gone.

    Day 17 breaks in a sea fog.

    [day 17, vault] > quit
    The reels slow, and stop.

Each night the world is written to the next tape in the Tower of Hanoi rotation,
`A B A C A B A D A B A C A B A E`, which keeps several recent days and few distant ones. The rotation
carries on after a jump, so you can visit a future that you've left until its tape is reused. A power
failure leaves the night's tape *torn*, and the drive won't restore it.

Your *way back* is any day before the storm, either the one that you're in or one on a tape. Without one,
the game is lost, unless you've already saved the ferry. Bad luck can't take it from you, because you
finish the few backups that it depends on by hand. If a sleep or a jump would cost you your last way
back, you get a warning, and are obeyed only if your next line has the same words. On a terminal, a
warning throws away the lines that you'd already entered, so a paste can't confirm it.

`sleep 8` sleeps eight nights in a row, and you can ask for 1 to 100. Only a warning cuts it short, and
if you confirm that, you sleep just the nights that were left.

## Keeping a game
With `--save FOLDER`, a new game starts if the folder is missing or empty, and otherwise the game that's
there resumes. Each command is saved before its reply is printed, so you can stop whenever you like.
Everything carries on, even the luck, except that a warning ends with its sitting. Without `--save`, the
game touches no file.

To back a game up, run `cp game/* backup/` while nobody is playing there. The copy resumes just as the
folder does. You can keep files of your own beside the game's seven, which are `A.tape` to `E.tape`,
`game.world` and `game.state`.

The folder takes 6.4 MB. It takes 8.5 while a night is being saved, and up to 12.7 during a long sleep,
whose nights are saved together.

A game keeps its seed and its chance of power cuts. The program exits with 2 if you give a different
value for either, or use `--save` with `--auto`. It exits with 1, and changes nothing, if FOLDER isn't a
folder, has files but no game, or is in use by another run.

### If a sitting is cut short
If the program is killed or the real power fails, you resume just before the command in hand, or just
after it. The folder may be left with files named `five-tapes-draft.*`, and a copy needs those too.
Earlier versions hid them, so resume a folder that one of those left before you copy it.

If a save can't be written, there's no reply, and the program says why and exits with 1. That command
may still have been saved, and the resume shows whether it was. Until then, the folder may stay at its
larger size.

### If files are damaged
During a sitting, the game silently rewrites any of its files that has gone or changed. It checks before
each reply and at the end of the input, so any later damage is left for the next resume to find. It can't
save if the whole folder has been removed, moved or replaced.

At a resume, a tape is *damaged* if its file is missing, or isn't what this game last wrote there. You're
told so each time, and its day counts as gone. Its file is left alone until its usual night. If you put
the right file back between sittings before then, the tape is good again, even if that undoes a loss.

A resume is refused if damaged tapes would lose a game that isn't over, or if `game.state` or
`game.world` is damaged or missing. The program then names the files, changes nothing and exits with 1.

An older copy of the whole folder takes you back to its moment without a word. So does an older
`game.state` by itself, if you haven't slept since and the world is just as it was, even if your place
and your bag have changed. If `game.world` differs, the resume is refused. If only tapes differ, you go
back, and they count as damaged.

## What's proved
The proofs are about what a command does to the game. Reading your line as a command, and the words that
are printed, are only tested.

**Tapes and travel**
- A night uses the tape whose turn it is, however you jump. It leaves that tape either torn, or holding
  the whole world that you went to sleep in, listed under that day. The other four are untouched, and no
  other command touches any tape.
- A backup that's cut short at any byte leaves its tape torn, and trying a torn tape changes nothing. A
  tape is accepted just if its write finished and every block passes its checks.
- You can travel to any day that's on a tape, and you arrive in exactly the world that was saved. If
  several tapes hold the day, you get the newest. Only a sleep or a jump changes the day, and neither
  changes your bag.

**Winning and losing**
- You can only lose by repeating the words that you've just been warned of, whatever the power does. A
  night or a jump is warned of only if it would lose the game, and then it changes nothing. When a night
  is warned of, you can still jump to a day before the storm and sleep there safely.
- A power failure tears its tape unless your way back needs that backup, and just then you finish it by
  hand. It's needed if it's of a day before the storm, with the lamp dark and the ferry not yet saved, and
  no other tape that's reused at least as seldom holds such an early day.
- Each step of the puzzle works at its place and in its time, as NOTES.md lists them, and nowhere else.
  Only those steps, a sleep or a jump can change the puzzle. What a night does to it, such as draining the
  lagoon, is only tested.
- Sleeping through the storm with the lamp lit wins the game. Nothing else does, and it then stays won.

**Long sleeps**
- A long sleep takes exactly the nights that you asked for, unless it stops with a warning. If you confirm
  that, the two lines together take exactly those nights, and you aren't warned again.
- It leaves exactly the game that as many single sleeps would, with the same tapes, luck and world.

**Saved games**
- If a save is read back unchanged, you resume in exactly the game that you left, but for a warning and
  the report of the last backup. Choosing the files, writing them and reading them back are only tested.
- Each tape comes back just as it was read, or as damaged if it wasn't found or fails the drive's checks,
  whatever has happened to the others. A damaged tape is refused, and holds no day.
- Damaged tapes stop a resume only if they leave no way back in a game that wasn't over. A game resumes as
  lost only if its save says that it was lost. That a save never says so wrongly is only tested.
- The opening and each reply are printed only after the call that saves the game has succeeded. A sitting
  ends without an error only if that call has succeeded since your input was last read.

**The island**
- On the tiles that it's given, the fast code that grows the plants follows a plain rule for one cell.
  The survey that picks them leaves out only tiles where nothing grows, and the storm fells just the tall
  pines. That the code is given the right part of the survey is only tested.

The proofs cover the commands that finish, and only restoring a tape is proved never to panic or hang.
They take the standard library's CRC on trust, and assume that a parallel loop gives a plain loop's
result.

## What's only tested
- A game that isn't lost can still be won, however often the power fails, and even with damaged tapes.
  A player who just follows the hints wins.
- Lines are read as the right commands, a repeat is recognised, and a paste can't confirm a warning. The
  replies, the story and the map say what they should, and a long sleep prints what single sleeps would.
- The power fails about as often as it's asked to, and finishing a backup by hand changes no later
  night's luck.
- The checksums catch a flipped bit, and the bytes lie on a tape as src/tape.stet says.
- The whole island is made and grows as a slow, plain version does. One, three and four cores print the
  same game.
- A saved game, or a copy of it, resumes with every command that was answered and never part of one. The
  tests simulate kills, power cuts and disk errors at each write in a small world, and also kill the real
  program.
- Damaged files are dealt with as described above, a night changes only its own tape's file, and two runs
  never play in one folder. A long sleep leaves the very files that single sleeps would, in under 10 MB.
- A thousand days take at most 2 seconds on one core. Beyond its code, the world and the tapes, the program
  needs less memory than a spare world would, even for 20,000 days or with `--save`. A resume and two
  sleeps of 100 nights take at most half a second of processor time.

On four cores, a thousand days took 0.05 seconds and 8.5 MiB. With `--save`, a night took about 6 ms.

Some things are checked as the game runs. Each jump checks its whole tape before it changes the world.
Each resume and each save checks the files against their sizes and checksums, which is meant for
accidents and not forgery. The automatic player checks that each jump brings back the world that it saved,
and exits with 1 if any didn't.

## Working on it
Run `stet prove` for the proofs, and `stet test --scripts` for the tests. NOTES.md has the rules that must
always hold, and the finer points of play.

To read the code, start at src/main.stet, and follow a turn through src/game.stet. The tape format is in
src/tape.stet, and src/save_folder.stet says how the files are changed together. Each module's tests are
beside it, those of the whole program are in src/end_to_end/, and the scripts in test/ try the built game.
