TIME TRAVEL ON FIVE TAPES

You take up where you left off.

[day 32, vault] > You hesitate. That could cost you your last way back to before the storm, and
then nothing could save the Petrel. Type it again if you mean it.

[day 32, vault] >   E [################################] 257/257 blocks
Day 32 is safe on tape E. Its copy of day 16 is gone.

Day 33 breaks on a flat, bright sea.

No tape holds a day before the storm any more. The Petrel has always sunk, and
always will. You can stay on the island, or quit and begin again.

  A [################################] 257/257 blocks
Day 33 is safe on tape A.

Day 34 breaks under hurrying clouds.

  B [################################] 257/257 blocks
Day 34 is safe on tape B.

Day 35 breaks clear and cold.

  A [################################] 257/257 blocks
Day 35 is safe on tape A. Its copy of day 33 is gone.

Day 36 breaks with a thin rain.

  C [################################] 257/257 blocks
Day 36 is safe on tape C. Its copy of day 28 is gone.

Day 37 breaks to a quarrel of gulls.

  A [################################] 257/257 blocks
Day 37 is safe on tape A. Its copy of day 35 is gone.

Day 38 breaks in a sea fog.

  B [################################] 257/257 blocks
Day 38 is safe on tape B. Its copy of day 34 is gone.

Day 39 breaks with the wind in the west.

  A [################################] 257/257 blocks
Day 39 is safe on tape A. Its copy of day 37 is gone.

Day 40 breaks on a flat, bright sea.

  D [################################] 257/257 blocks
Day 40 is safe on tape D. Its copy of day 24 is gone.

Day 41 breaks under hurrying clouds.

  A [################/...............] 130/257 blocks
The power fails! Tape A stops half-written, and day 41 is not saved. Its copy
of day 39 is gone.

Day 42 breaks clear and cold.

  B [################################] 257/257 blocks
Day 42 is safe on tape B. Its copy of day 38 is gone.

Day 43 breaks with a thin rain.

  A [################################] 257/257 blocks
Day 43 is safe on tape A.

Day 44 breaks to a quarrel of gulls.

  C [################################] 257/257 blocks
Day 44 is safe on tape C. Its copy of day 36 is gone.

Day 45 breaks in a sea fog.

[day 45, vault] >   Tape  Holds   Written   Reused           Next overwritten
  A     day 43  night 43  every 2 nights   TONIGHT
  B     day 42  night 42  every 4 nights   tomorrow night
  C     day 44  night 44  every 8 nights   in 7 nights
  D     day 40  night 40  every 16 nights  in 11 nights
  E     day 32  night 32  every 16 nights  in 3 nights

[day 45, vault] > 
