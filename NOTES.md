# Notes

## Open questions
- **May the power be kept from failing, to keep rule 6?** Only sleep moves the rotation on, so the
  last early tape's turn can't be avoided, and a warning then offers no choice. So the few backups
  that the way back depends on always finish (see "Other rules"). The alternative is to warn as soon
  as endless failures could lose the game, which would be on a wanderer's third sleep.
- **Do the tapes outlive a run?** SPEC.md calls them simulated, so they're kept in memory, and the
  program touches no file. A game lasts one sitting.
- **How often is the fifth tape reused?** "And so on" would give every 32nd night, but then one night
  in 32 would have no tape. As in the usual Tower of Hanoi scheme, the last two tapes are both reused
  every 16th night, eight nights apart.
- **What are "a thousand days" to a time traveller?** A thousand nights slept, each with its backup.
  Jumps set the calendar back, so it ends on an earlier day than that.

## What must always hold
1. When I arrive on a day, the world is exactly as it was saved, to the last byte.
2. A half-overwritten tape is refused, wherever the power failed, and trying it changes nothing.
3. A night's backup, finished or not, leaves the other four tapes untouched.
4. Tape A is reused every 2nd night, B every 4th, C every 8th, and D and E every 16th, however I jump.
5. I can only travel to a day that's on a tape, and I can always travel to one that is.
6. Bad luck alone never costs me the game, and I'm warned before I risk my last way back.
7. A thousand days take seconds, and little more memory than the world and its five tapes.
8. I never lose the game unless I've typed the same words twice running, with the warning between.

## Other rules
- A backup saves the world as it stands at bedtime, before the night's events. A jump arrives at that
  moment, in the vault, and takes no time. Whatever was done since the last backup is left behind.
- The bag holds at most one of each thing. It can hold the crank, the bulb and a note of the
  strongbox's combination, which the seed decides.
- A power failure always comes after the write's first byte and before its last. It uses up the
  tape's turn, and the night still passes. Going back doesn't replay the same failures.
- The power doesn't fail, even at `--power-cuts 100`, on a backup that the way back depends on. That's
  a backup of a day before the storm, with the lamp dark and the ferry not yet saved, when no other
  tape that's reused as seldom holds a day before the storm. The player isn't told.
- Every game opens with the same days on tape, whatever `--power-cuts` says.
- `travel DAY` uses the newest tape if several hold that day.
- A sleep or a jump that would lose the game, by leaving no day before the storm either live or on
  tape, is refused with a warning, and obeyed only if the very next line has the same words. Capitals
  and spacing don't matter, and blank lines are passed over. Any other line ends the warning,
  understood or not. Other words for the same command, even `travel tape c` for `travel c`, get the
  warning afresh.
- The game goes on after it's won or lost, until `quit` or the end of the input. Once it's won, it
  stays won.
