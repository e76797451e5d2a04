TIME TRAVEL ON FIVE TAPES

You work nights in the records vault on the island of Skerrow. Each evening
you thread one of five tapes, and the old drive backs up the island: every
wave, every sprig of heather. Nobody has ever tried a restore.

On the night of day 20 a storm came. The lighthouse was dark, and the ferry
Petrel was thrown over the sea wall with nine aboard. The power failed too,
and tore that evening's tape.

But there are four others. Walking and travelling take no time. Only sleep
does, and every sleep overwrites a tape.

Type tapes to see them, or help for the commands. Maud, at the lighthouse,
could use a visit.

[day 22, vault] >   B [################################] 257/257 blocks
Day 22 is safe on tape B. Its copy of day 18 is gone.

Day 23 breaks to a quarrel of gulls.

  A [################################] 257/257 blocks
Day 23 is safe on tape A. Its copy of day 21 is gone.

Day 24 breaks in a sea fog.

  D [################################] 257/257 blocks
Day 24 is safe on tape D. Its copy of day 8 is gone.

Day 25 breaks with the wind in the west.

  A [################################] 257/257 blocks
Day 25 is safe on tape A. Its copy of day 23 is gone.

Day 26 breaks on a flat, bright sea.

  B [################################] 257/257 blocks
Day 26 is safe on tape B. Its copy of day 22 is gone.

Day 27 breaks under hurrying clouds.

  A [################################] 257/257 blocks
Day 27 is safe on tape A. Its copy of day 25 is gone.

Day 28 breaks clear and cold.

  C [################################] 257/257 blocks
Day 28 is safe on tape C.

Day 29 breaks with a thin rain.

  A [################################] 257/257 blocks
Day 29 is safe on tape A. Its copy of day 27 is gone.

Day 30 breaks to a quarrel of gulls.

[day 30, vault] >   B [################################] 257/257 blocks
Day 30 is safe on tape B. Its copy of day 26 is gone.

Day 31 breaks in a sea fog.

  A [################################] 257/257 blocks
Day 31 is safe on tape A. Its copy of day 29 is gone.

Day 32 breaks with the wind in the west.

You hesitate. That could cost you your last way back to before the storm, and
then nothing could save the Petrel. Type it again if you mean it.

[day 32, vault] >   E [################################] 257/257 blocks
Day 32 is safe on tape E. Its copy of day 16 is gone.

Day 33 breaks on a flat, bright sea.

No tape holds a day before the storm any more. The Petrel has always sunk, and
always will. You can stay on the island, or quit and begin again.

  A [################################] 257/257 blocks
Day 33 is safe on tape A. Its copy of day 31 is gone.

Day 34 breaks under hurrying clouds.

  B [################################] 257/257 blocks
Day 34 is safe on tape B. Its copy of day 30 is gone.

Day 35 breaks clear and cold.

  A [################################] 257/257 blocks
Day 35 is safe on tape A. Its copy of day 33 is gone.

Day 36 breaks with a thin rain.

  C [################################] 257/257 blocks
Day 36 is safe on tape C. Its copy of day 28 is gone.

Day 37 breaks to a quarrel of gulls.

  A [################################] 257/257 blocks
Day 37 is safe on tape A. Its copy of day 35 is gone.

Day 38 breaks in a sea fog.

[day 38, vault] > 
