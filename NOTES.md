# Notes

## Open questions
None.

## What must always hold
1. When I arrive on a day, the world is exactly as it was saved, to the last byte.
2. A half-overwritten tape is refused, wherever the power failed, and trying it changes nothing. A tape
   whose file is damaged is never restored either, and costs me no other tape.
3. A night's backup, finished or not, leaves the other four tapes untouched.
4. Tape A is reused every 2nd night, B every 4th, C every 8th, and D and E every 16th, however I jump.
5. I can only travel to a day that's on a tape, and I can always travel to one that is.
6. Bad luck alone never costs me the game. I'm warned before I risk my last way back, and I lose it only
   by typing the same words twice running, with the warning between. On a terminal, only a line that's
   entered after the warning can confirm it.
7. A thousand days take seconds, and little more memory than the world and its five tapes.
8. I'm told that I finished a backup by hand on just the nights when it was spared a power failure.
9. Each step of the puzzle works only at the place and in the time that the story gives it.
10. With `--save`, the folder holds the game as it stands whenever a reply is printed, whatever happened
    to its files earlier in the sitting. However the sitting ends, I resume in exactly the game that I
    left, with every command that was answered, and never part of one. A copy of the folder's visible
    files, made while nobody is playing there, resumes just as the folder does.
11. Each night of a long sleep is just what a single sleep would have made it, with the same tape, the
    same luck and the same world. A long sleep and its confirmation together never take more nights than
    I asked for.

## Other rules
- A backup saves the world as it stands at bedtime, before the night's events. A jump arrives at that
  moment, in the vault, and takes no time. Whatever was done since the last backup is left behind.
- The bag holds at most one of each thing. It can hold the crank, the bulb and a note of the
  strongbox's combination, which the seed decides.
- The puzzle's steps, by place and time. The storm comes in the night after day 20.
  - The telegram can be read at the harbour, from day 15 to day 20.
  - The crank can be taken at the beach, after the storm.
  - The crank opens the sluice, at the sluice, on no day after the storm.
  - The strongbox can be opened, and its bulb taken, only at a wrecked ferry in a dry lagoon.
  - The bulb can be fitted at the lighthouse, and taken out again, on any day.
- A power failure always comes after the write's first byte and before its last. It uses up the
  tape's turn, and the night still passes. Going back doesn't replay the same failures.
- The power doesn't fail, even at `--power-cuts 100`, on a backup that the way back depends on. That's
  a backup of a day before the storm, with the lamp dark and the ferry not yet saved, when no other
  tape that's reused as seldom holds a day before the storm. If the power would have failed, the
  player is told that they finished the backup by hand. Sparing a backup changes no later night's luck.
- Every game opens with the same days on tape, whatever `--power-cuts` says.
- `travel DAY` uses the newest tape if several hold that day.
- A sleep or a jump that would lose the game, by leaving no day before the storm either live or on
  tape, is refused with a warning, and obeyed only if the very next line has the same words. Capitals
  and spacing don't matter, and blank lines are passed over. Any other line ends the warning,
  understood or not. Other words for the same command, even `travel tape c` for `travel c`, get the
  warning afresh.
- On a terminal, a warning throws away lines until its prompt is shown, which is as soon as none has come
  for 10 ms. Even `quit` is thrown away, but not a line that's half typed, and the end of
  the input still ends the sitting.
- A long sleep is cut short only by that warning, which takes the place of the night that would lose
  the game. If it's typed again, the loss is told after that night, and the rest of those that were left
  follow.
- A long sleep is just two words, so `the sleep 3` and `sleep 3 day` aren't understood. Its number may
  begin with zeros, but not with a sign.
- The game goes on after it's won or lost, until `quit` or the end of the input. Once it's won, it
  stays won.
- Tapes D and E are each reused every 16th night, eight nights apart.
- A thousand days are a thousand nights slept. Jumps set the calendar back, so it ends on an earlier
  day than that.
- Without `--save`, no file is touched.
- A saved game's other files are `game.state` and `game.world`. Each of its seven files is written as
  a draft first, such as `five-tapes-draft.A.tape`. One that an earlier version left, with a dot before
  that name, is a draft too. A folder that holds only the drafts of a first start that was cut short
  counts as empty.
- While the files are sound, a command that changes nothing writes nothing, so it's answered even on a
  full disk.
- A blank line has no reply, so the files aren't checked for it. They are if the input fails.
- A folder that's moved or replaced during a sitting has gone, and nothing more is written to either.
- A long sleep is saved once, with all of its nights. The folder may go over 10 MB meanwhile, but not
  afterwards. A save that can't write all its drafts removes them. Any that a kill or a failing disk
  leaves are cleared at the next resume.
- A tape whose right file is put back is good again, even if that undoes a loss.
- Two games never share a tape, even if they have the same seed and the same moves.
- A link, a pipe or a folder in place of a tape's file is damage. It's replaced on the tape's night, or
  before the next reply if it came during the sitting. But a folder with something in it is left alone,
  and that save can't be written.
- At a resume, a file that's there but can't be read isn't taken for damage. The resume is refused, with
  exit 1. During a sitting it's written again, with a new file's permissions if its own forbid reading.
- An older `game.state` takes me back without a word if all the other files have the bytes that they had
  when it was saved. By itself it does so if I haven't slept since and the world is as it was, even if
  I've jumped, and changed my place or my bag, meanwhile. If `game.world` differs, the resume is refused.
  If only tapes do, I go back, and they're damaged.
- An input line has no limit on its length.
