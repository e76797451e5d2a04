# Reviews

## 2027-01-06, at bbc2534
No bug found.

### What was tried
All of this was on the built program.
- The 24 given cases, which match exactly.
- Sleeps of 0, 1, 100, 101 and 2^64 + 1 nights, numbers of 50 million digits, signs, filler words, tabs,
  CR LF, wide digits and bytes that aren't UTF-8.
- 1,000 random games, with 0 to 100% power cuts. Each was played twice: with long sleeps, `--save` and
  kills between commands, and with single sleeps in memory. The replies were the same, the rotation held,
  and each jump brought back its tape's image. About half then had tape files cut short. All 577 that
  were neither given up nor refused for that damage were won by following the hints.
- 300 kills at random moments around a saved `sleep 100`, and a full disk at each of its 33 writes, syncs
  and renames. The game always resumed with all of the nights or none, and with all if it had replied.
- A link, a pipe or a folder in place of a tape, one game's folder inside another's, a folder reached by a
  link, odd folder names, a folder moved or replaced during play, two runs at once, closed standard
  streams, and the game piped into itself.
- The automatic player on 200 seeds, and for 100,000 days, which took 3 seconds. No jump was wrong.

### For the owner to decide
Each of these follows from a rule in README.md or NOTES.md, but could hurt a player. The worst is first.
1. **Damage during a sitting isn't noticed until it's too late.** Start with `--save game`, remove
   `game/game.world`, and type `go beach` and `quit`. Both are answered as usual, but the resume is
   refused, and without a copy the game is gone. The same happens if an older copy's files are put over
   the folder's before that walk, or if `E.tape` is removed while it's the last way back. The running game
   still had all that it needed in memory. Should it write those files again, or at least warn?
2. **One bad byte in `game.world` ends the game,** unless there's a copy, even when `game.state` and the
   tapes' files are sound. Should the player be able to resume from a tape?
3. **Confirming a long sleep starts its count again.** In a new game, `sleep 12` takes 10 nights and says
   "Type it again if you mean it". Doing so takes 12 more, and ends on day 44, where a player who meant
   12 nights would expect day 34. This is the open question in NOTES.md.
4. **A save that's reported as failed may have been made.** If the disk fails at one of the last syncs or
   renames of `sleep 100`, there's an error and no reply, but the game resumes 100 nights on. Only the
   prompt's day shows it. That failure can also leave the folder at 12.7 MB, which is over the ticket's
   10 MB, until the next resume.

### What README.md calls proved
One sentence said more than its claims: "A game resumes as lost only if it was saved as lost." They take
the save's word that the game was lost. In a scratch copy that marked every save as lost, so that a damaged
tape could lose the game with no refusal, all 100 claims were still proved. The tests did catch it.
