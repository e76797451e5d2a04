# Notes

## Open questions
None.

## What must always hold
1. When I arrive on a day, the world is exactly as it was saved, to the last byte.
2. A half-overwritten tape is refused, wherever the power failed, and trying it changes nothing. A tape
   whose file is damaged is never restored either, and costs me no other tape.
3. A night's backup, finished or not, leaves the other four tapes untouched.
4. Tape A is reused every 2nd night, B every 4th, C every 8th, and D and E every 16th, however I jump.
5. I can only travel to a day that's on a tape, and I can always travel to one that is.
6. Bad luck alone never costs me the game. I'm warned before I risk my last way back, and I lose it only
   by typing the same words twice running, with the warning between. On a terminal, only a line that's
   entered after the warning can confirm it.
7. A thousand days take seconds, and little more memory than the world and its five tapes.
8. I'm told that I finished a backup by hand on just the nights when it was spared a power failure.
9. Each step of the puzzle works only at the place and in the time that the story gives it.
10. With `--save`, the folder holds the game as it stands whenever a reply is printed, whatever happened
    to its files earlier in the sitting. However the sitting ends, I resume in exactly the game that I
    left, with every command that was answered, and never part of one. A copy of the folder's visible
    files, made while nobody is playing there, resumes just as the folder does.
11. Each night of a long sleep is just what a single sleep would have made it, with the same tape, the
    same luck and the same world. A long sleep and its confirmation together never take more nights than
    I asked for.

## Other rules
### The story
- A backup saves the world as it stands at bedtime, before the night's events. A jump arrives at that
  moment, in the vault, and takes no time. Whatever was done since the last backup is left behind.
- The bag holds at most one of each thing. It can hold the crank, the bulb and a note of the
  strongbox's combination, which the seed decides.
- The storm comes in the night after day 20, and the puzzle's steps have these places and times:
  - The telegram can be read at the harbour, from day 15 to day 20.
  - The crank can be taken at the beach, after the storm.
  - The crank opens the sluice, at the sluice, on no day after the storm.
  - The strongbox can be opened, and its bulb taken, only at a wrecked ferry in a dry lagoon.
  - The bulb can be fitted at the lighthouse, and taken out again, on any day.
- Every game opens with the same days on tape, whatever `--power-cuts` says.
- A power failure always comes after the write's first byte and before its last. It uses up the
  tape's turn, and the night still passes. Going back doesn't replay the same failures.
- The game goes on after it's won or lost, until `quit` or the end of the input.
- A thousand days are a thousand nights slept. Jumps set the calendar back, so it ends on an earlier
  day than that.

### Lines and warnings
- An input line has no limit on its length.
- A long sleep is just two words: `sleep`, `wait` or `z`, and a number in digits. So `the sleep 3` and
  `sleep 3 day` aren't understood. The number may begin with zeros, but not with a sign, and one that's
  out of range sleeps no night.
- In confirming a warning, capitals and spacing don't matter, and blank lines are passed over. Any other
  line ends the warning, understood or not. Other words for the same command, even `travel tape c` for
  `travel c`, get the warning afresh.
- A long sleep's warning takes the place of the night that would lose the game. If it's confirmed, the
  loss is told after that night, and the rest follow. Once it's confirmed or ended, the same words are a
  new sleep.
- On a terminal, a warning throws away lines until its prompt is shown, which is as soon as none has come
  for 10 ms. A later line counts, whether or not the warning has been read. Even `quit` is thrown away,
  but not a line that's half typed, and the end of the input still ends the sitting. Every line from a
  pipe or a file is answered.

### Saved games
- Each file is written as a draft first. One that an earlier version left, with a dot before its name, is
  a draft too. A folder that holds only the drafts of a first start that was cut short counts as empty.
- A save that can't write all its drafts removes them. Any that a kill or a failing disk leaves are
  cleared at the next resume.
- While the files are sound, a command that changes nothing writes nothing, so it's answered even on a
  full disk.
- A blank line has no reply, so the files aren't checked for it. They are if the input fails.
- Once a folder is moved or replaced during a sitting, nothing more is written to either.
- Two games never share a tape, even if they have the same seed and the same moves.
- A link, a pipe or a folder in place of a tape's file is damage, and is replaced as a damaged file is.
  But a folder with something in it is left alone, and that save can't be written.
- At a resume, a file that's there but can't be read isn't taken for damage. The resume is refused, with
  exit 1. During a sitting it's written again, with a new file's permissions if its own forbid reading.
