# Time Travel on Five Tapes

On the night of day 20 the lighthouse on Skerrow was dark, and the ferry Petrel was lost. It's now
day 22, and you run the island's backups. Restoring a tape takes you to the day that's on it, with
whatever is in your bag. But there are only five tapes, every sleep overwrites one, and sometimes
the power fails halfway.

    stet build -o five-tapes
    ./five-tapes                            # play. Type help for the commands, or hint
    ./five-tapes --seed 7 --power-cuts 50   # a repeatable game, with worse luck than the usual 12%
    ./five-tapes --save game                # keep the game in the folder game, or resume it
    ./five-tapes --auto 1000                # the automatic player lives a thousand days
    ./five-tapes --auto 13 --watch          # watch it solve the puzzle, which spoils it

The tapes follow the Tower of Hanoi rotation, `A B A C A B A D A B A C A B A E`, which keeps several
recent days and few distant ones:

    [day 22, vault] > tapes
      Tape  Holds   Written   Reused           Next overwritten
      A     day 21  night 21  every 2 nights   tomorrow night
      B     day 18  night 18  every 4 nights   TONIGHT
      C     (torn)            every 8 nights   in 6 nights
      D     day 8   night 8   every 16 nights  in 2 nights
      E     day 16  night 16  every 16 nights  in 10 nights

The drive counts the nights that you sleep, and not the calendar, so the rotation carries on after a
jump, and a future that you've left can be visited until its tape is reused. Bad luck can cost
you time but never the game, since the few backups that your way back depends on always finish. If the
lights go out during one, you're told that you finish it by hand.

## Sleeping several nights
`sleep 8` sleeps eight nights in a row, and so do `wait 8` and `z 8`. The number is in digits, from 1
to 100, and any other sleeps no night. You get each night's usual report and morning, in order.

A power failure, the storm or the rescue doesn't cut it short. But it does stop, with the usual warning,
just before a night that would cost you your last way back. If you then type the same words again, you
give up the Petrel, and sleep only the nights that were left. So in a new game `sleep 12` stops after 10
nights, and `sleep 12` again takes the other two. Once the warning has been confirmed, or ended by another
line or a new sitting, those words are a new sleep.

## Warnings
A sleep or a jump that would cost you your last way back is refused with a warning, and obeyed only if
your next line has the same words. On a terminal, a warning throws away, unanswered, every further line
that you'd already entered, so a paste can't confirm it. A line that arrives after the warning counts,
whether you've read it or not. Every line from a pipe or a file is answered.

## The tapes
The world is one image of 257 blocks of 4 KiB: the story's state, a 1024 by 1024 island whose
waves and plants change every night, and a survey of where they are. Each block goes to tape in a
frame with a label and a CRC-32C. A write also begins and ends with a one-byte mark, chosen to differ
from the tape's last byte, so a write that stops at any byte leaves the two ends unequal.
src/tape.stet has the format.

## Keeping a game
Without `--save`, the tapes are only in memory, and nothing is saved when you quit.

With `--save FOLDER`, a new game starts there if the folder is missing or empty, and otherwise the game
that's there resumes. There's no save command: each command is on the disk before its reply is printed.
If the program is killed or the real power fails, you resume just before the command in hand, or just
after it. Everything carries on, even the luck, except that a warning ends with its sitting. If a save
can't be written, there's no reply, and the program says why and exits with 1.

A game keeps its seed and its chance of power cuts. Giving a different value for either is refused with
exit 2, and so is `--save` with `--auto`.

The folder takes 6.4 MB, and 8.5 while a night is being saved. A long sleep is one command, so all of
its nights are saved together, and the folder can take 12.7 MB meanwhile.

It has `A.tape` to `E.tape`, the live world in `game.world`, and the rest in `game.state`, along with a
CRC-64 of each other file. Files of your own beside them are left alone. src/save_folder.stet says how
they're changed together.

To back a game up, run `cp game/* backup/` while nobody is playing there. The copy resumes just as the
folder does, however the last sitting ended. After a kill, it needs any files named `five-tapes-draft.*`
too, so don't leave those out. Earlier versions hid them, so resume a folder that one of those left
before you copy it.

Before each reply, including `quit`'s, and at the end of the input, the game silently writes again any
of its files that has gone or changed during the sitting. If it can't, as when the whole folder has been
removed, moved or replaced, that's a save that can't be written. Any damage after the last of those
checks counts as damage between sittings, even if the game was still running.

An older `game.state`, put back between sittings, takes you back without a word if you haven't slept
since it was saved, and the world is just as it was then. That's so if you've only walked and read, or if
you've jumped away and then back to a world that you hadn't changed. The folder is then exactly as it was
earlier, so you resume with that moment's place and bag. An older copy of the whole folder does the same,
however much you've played since. With just its `game.state` and `game.world`, you go back too, and are
only told of the tapes that were written later, which are damaged. Any other older `game.state` is refused,
with a message that `game.world` is damaged.

A tape is damaged if, at a resume, its file is missing, or isn't what this game last wrote there. You're
told at each resume, the drive refuses it, and its day counts as gone. Its file is left alone until it's
overwritten on its usual night. If you put the right file back between sittings before then, it's good
again, even if that undoes a loss.

These are refused with exit 1, and change nothing in the folder:
- Damage that would lose a game that's neither won nor lost. The message names the tapes' files.
- A `game.state` or `game.world` that's damaged or missing, even if the tapes are sound.
- A FOLDER that isn't a folder, or has files but no game.
- A folder that another run is playing in.

## Speed
A night is one pass over the blocks, shared among the cores. Each block is copied to the tape,
checksummed and then grown while it's still in the cache, by the vector code in src/land.stet.

On four cores with AVX-512, a thousand days took 0.05 seconds and 8.5 MiB, of which the world and the
tapes are 6.1 and the program's code 2. A hundred thousand days took no more memory. The 40,000
days of bench/load.sh took 2 seconds, or 7 on one core, which `STET_CORES=1` asks for.

With `--save`, every command reads the files back, which took under 1 ms. A night took about 6 ms in all,
and `sleep 100` about 20 ms. The memory was about the same.

## What's proved
The proofs are about what a command does to the game. Reading your line as a command, including a
sleep's number, and the words that are printed are only tested.

An *early day* is one before the storm, so day 20 or earlier. The game is *lost* when the ferry isn't
saved and no early day is left, either the one that you're in or one on a tape.

These hold for every turn, in any state of the game. A turn is one night of a sleep, or the whole of any
other command. The claims are on `Game.take_turn` in src/game.stet, and on what it calls.
- A night leaves its own tape either torn, or holding exactly the world that you went to sleep in,
  listed under that day. The other four are untouched, and no other command touches any tape.
- A backup that's cut short at any byte leaves its tape torn. A torn tape is refused, and trying it
  changes nothing.
- You can travel to any day that's on a tape, and you arrive on that day, in exactly the world that
  was saved. If several tapes hold the day, you get the newest. No part of the world is left off the
  tape. Only a sleep or a jump changes the day, and neither changes what's in your bag.
- A tape is accepted if its two marks show a finished write, and every frame has the right label, index
  and checksum. Any other tape is refused.
- Each night uses the tape whose turn it is, however you jump, and no tape is reused early.
- A turn that would lose the game is refused with a warning, and changes nothing. It's obeyed only if
  your next line has the same words. No other turn is warned of, and no other can lose the game,
  whether or not the power fails in it.
- When a night is warned of, you can still jump to an early day, and sleep there, without losing.
- Your way back needs a backup if it's of an early day, with the lamp dark and the ferry not yet saved,
  and no other tape that's reused at least as seldom holds an early day. If the power fails during such
  a backup, it's finished by hand. Any other backup is torn if the power fails. With no power failure,
  neither happens.
- Each step of the puzzle works at its place and in its time, as NOTES.md lists them, and nowhere else.
  Only those steps, a sleep or a jump can change the puzzle. src/story.stet has the steps. What a night
  does to the puzzle, such as draining the lagoon, is only tested.
- Sleeping through the storm with the lamp lit wins the game. Nothing else does, and it then stays won.
- On the tiles that it's given, the vector code grows each cell as a rule for one cell says. The
  survey leaves out only tiles where nothing grows, and the gale fells just the tall pines.

These are about a long sleep as a whole. The claims are on `Game.play` and beside it.
- A new sleep takes exactly the nights that you asked for, or fewer if it ends with the warning.
- If you confirm the warning, the two lines together take exactly the nights that you asked for, and
  you aren't warned again. Once it's confirmed or ended, the same words are a new sleep.
- It leaves exactly the game that a single sleep for each of those nights would, with the same tapes,
  the same luck and the same world. A tape whose turn didn't come is untouched.
- It stops early only if the very next night would lose the game. It loses the game only if you type
  the same words again, straight after the warning.

These are about `--save`. The claims are on `Game.resume` and beside it, and in src/save.stet and
src/main.stet. Choosing which files to write, writing them and reading them back are only tested.
- If what was saved is read back unchanged, you resume in exactly the game that you left, but for a
  warning and the report of the last backup.
- Each tape comes back just as it was read, or as damaged if it wasn't found or fails the drive's
  checks, whatever has happened to the others. A damaged tape is refused, and holds no day.
- A game resumes as lost only if its save says that it was already lost. That a save never says so
  wrongly is only tested.
- Damaged tapes stop a resume only if the game was neither won nor lost, and no early day is left.
- The opening and each reply are printed only after the call that saves the game has succeeded. A
  sitting ends without an error only if that call has succeeded since your input was last read.

The proofs cover the commands that finish, and only restoring a tape is proved never to panic or hang.
They take the standard library's CRC on trust, and assume that a parallel loop gives a plain loop's
result.

## What's only tested
- A game that isn't lost can still be won, however often the power fails. The tests stray at random,
  and then have to win within 61 nights.
- Which lines have the same words: capitals and spacing don't matter, and blank lines are passed over.
- On a terminal, only a line that's entered after a warning can confirm it. test/terminal.sh tries a
  real one.
- Which lines are long sleeps, and that one prints what the single sleeps would, with a blank line
  between nights. With `--save` it leaves the very same files, and the folder is under 10 MB afterwards.
- A player who does just what the hints say wins, from any point of the solution or after straying.
- The power fails about as often as it's asked to, and sparing a backup changes no later night's luck.
- The checksums catch a flipped bit, and the bytes lie on the tape in the documented order.
- The whole island is made and grows as the plain version in src/plain_land.tests does. That's also
  what checks the one-cell rule's luck and paces, and that each band gets its own part of the survey.
- One, three and four cores print the same game.
- The commands' wording, the story and the map.
- A saved game resumes with every command that was answered, and never part of one, after a kill, a
  power cut or a failing disk. The faults are simulated at each write, in a small world, and
  test/saved_game.sh kills the real program. A copy of its visible files resumes in the same way.
- Each kind of damage to a tape's file is noticed, a night changes only its own tape's file, a refusal
  changes nothing in the folder, and two runs never play in one folder.
- Whatever happens to the files during a sitting, they're right again at each reply and at the end.
- A game that resumes with damaged tapes can still be won.
- Time and memory, by test/time_and_memory.sh. A thousand days must take at most 2 seconds on one
  core, and at most twice the processor time of an MD5 of 100 MiB. Beyond the program's code, even
  20,000 days must take less than a spare world's memory on top of the world and its tapes. So must
  a saved game, even with `sleep 100`. A resume and two of those must take at most half a second of
  processor time.

## What's checked as it runs
Every resume and every save checks the files against their sizes and CRC-64s. That's meant for
accidents, and not forgery.

Every jump checks all of its tape's frames before it changes the world. The automatic player also
checks each of its jumps against a hash that it took before the backup, and exits with 1 if any was
wrong. It plans its jumps ahead, and only hashes the days that it will go back to.
