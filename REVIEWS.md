# Reviews

## 2027-01-06, at bbc2534
No bug found.

### What was tried
All of this was on the built program.
- The 24 given cases, which match exactly.
- Sleeps of 0, 1, 100, 101 and 2^64 + 1 nights, numbers of 50 million digits, signs, filler words, tabs,
  CR LF, wide digits and bytes that aren't UTF-8.
- 1,000 random games, with 0 to 100% power cuts. Each was played twice: with long sleeps, `--save` and
  kills between commands, and with single sleeps in memory. The replies were the same, the rotation held,
  and each jump brought back its tape's image. About half then had tape files cut short. All 577 that
  were neither given up nor refused for that damage were won by following the hints.
- 300 kills at random moments around a saved `sleep 100`, and a full disk at each of its 33 writes, syncs
  and renames. The game always resumed with all of the nights or none, and with all if it had replied.
- A link, a pipe or a folder in place of a tape, one game's folder inside another's, a folder reached by a
  link, odd folder names, a folder moved or replaced during play, two runs at once, closed standard
  streams, and the game piped into itself.
- The automatic player on 200 seeds, and for 100,000 days, which took 3 seconds. No jump was wrong.

### For the owner to decide
Each of these follows from a rule in README.md or NOTES.md, but could hurt a player. The worst is first.
1. **Damage during a sitting isn't noticed until it's too late.** Start with `--save game`, remove
   `game/game.world`, and type `go beach` and `quit`. Both are answered as usual, but the resume is
   refused, and without a copy the game is gone. The same happens if an older copy's files are put over
   the folder's before that walk, or if `E.tape` is removed while it's the last way back. The running game
   still had all that it needed in memory. Should it write those files again, or at least warn?
2. **One bad byte in `game.world` ends the game,** unless there's a copy, even when `game.state` and the
   tapes' files are sound. Should the player be able to resume from a tape?
3. **Confirming a long sleep starts its count again.** In a new game, `sleep 12` takes 10 nights and says
   "Type it again if you mean it". Doing so takes 12 more, and ends on day 44, where a player who meant
   12 nights would expect day 34. This is the open question in NOTES.md.
4. **A save that's reported as failed may have been made.** If the disk fails at one of the last syncs or
   renames of `sleep 100`, there's an error and no reply, but the game resumes 100 nights on. Only the
   prompt's day shows it. That failure can also leave the folder at 12.7 MB, which is over the ticket's
   10 MB, until the next resume.

### What README.md calls proved
One sentence said more than its claims: "A game resumes as lost only if it was saved as lost." They take
the save's word that the game was lost. In a scratch copy that marked every save as lost, so that a damaged
tape could lose the game with no refusal, all 100 claims were still proved. The tests did catch it.

## 2027-01-07, at a648067
No bug found. This review looked where the one above didn't, and that one's four questions still stand.

### What was tried
All of this was on the built program.
- A kill, or one of three errors, at each call on a file, reads included: 3,288 runs in all. They covered a
  first start, a night, a jump, a plain resume, and resumes that had drafts to finish or to clear. The game
  always resumed just before or just after the command, and no unreadable file was called damaged.
- 400 saved games of 15 sittings each, against a separate model of the tapes' files. Between sittings,
  files were removed, emptied, lengthened, swapped for other copies, changed by one bit, or put back. Every
  list of damage, jump and loss was as predicted, including 456 refusals and 42 losses that were undone.
- 5,000 games that strayed and then followed the hints, at 0 to 100% power cuts. Where a hint leaves the
  tape open, they took the oldest day, the newest, the first, the last or any. All won within 39 nights.
- The map from all six places on 20,400 seeds, including the largest. No marker was missing or hidden.
- A real terminal: Ctrl-C, Ctrl-D, a hang-up with half a line typed, a stop and continue, and pasted lines.
  Also pipes that don't block, a slow reader, a full disk under standard output, and low limits on files.
- A game saved by the build from before long sleeps (e82adf1), which resumed and was won.
- Odd values for each option, folders such as `.`, `..` and missing parents, a copy made with hard links,
  and 200,000 other files beside a game. A saved game of 55,000 nights kept to 6.4 MB and 8.6 MiB of memory.

### For the owner to decide
Each of these follows from a rule in README.md or NOTES.md, but could hurt a player. The worst is first.
1. **A line that's typed ahead confirms a warning that nobody has read.** In a new game, paste three lines
   of `sleep 8`. The second is warned of, and the third gives up the Petrel at once. With `--save`, that's
   for good. Should a terminal's waiting input be dropped at a warning?
2. **An older `game.state` alone can take back moves without a word.** After `travel e`, copy that file.
   Then play `travel a`, `go beach`, `take crank`, `travel e`, `go harbour` and `read`, quit, and put the
   copy back. The game resumes as usual, but in the vault with an empty bag. `game.world` has the same bytes
   at both moments, so the two count as "from the same moment". NOTES.md reads as if this would be refused.
3. **After a kill, a copy of the visible files may be useless.** If the kill comes among a save's last
   renames, the good world is in a hidden draft until the next resume. The folder itself resumes, but a
   copy by `cp game/* backup/` is refused: "game.world is damaged or missing". README.md doesn't say to
   copy the whole folder.

## Since those reviews
The owner has settled all three of the second review's questions, and the first review's 1, 2 and 3.
README.md has the rules. The first review's 4, a save that's reported as failed but was made, still stands.
