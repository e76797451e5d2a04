TIME TRAVEL ON FIVE TAPES

You work nights in the records vault on the island of Skerrow. Each evening
you thread one of five tapes, and the old drive backs up the island: every
wave, every sprig of heather. Nobody has ever tried a restore.

On the night of day 20 a storm came. The lighthouse was dark, and the ferry
Petrel was thrown over the sea wall with nine aboard. The power failed too,
and tore that evening's tape.

But there are four others. Walking and travelling take no time. Only sleep
does, and every sleep overwrites a tape.

Type tapes to see them, or help for the commands. Maud, at the lighthouse,
could use a visit.

[day 22, vault] >   B [#######################/........] 186/257 blocks
The power fails! Tape B stops half-written, and day 22 is not saved. Its copy
of day 18 is gone.

Day 23 breaks to a quarrel of gulls.

  A [#######################/........] 192/257 blocks
The power fails! Tape A stops half-written, and day 23 is not saved. Its copy
of day 21 is gone.

Day 24 breaks in a sea fog.

  D [################################] 257/257 blocks
Day 24 is safe on tape D. Its copy of day 8 is gone.

Day 25 breaks with the wind in the west.

  A [####################/...........] 166/257 blocks
The power fails! Tape A stops half-written, and day 25 is not saved.

Day 26 breaks on a flat, bright sea.

  B [###################/............] 156/257 blocks
The power fails! Tape B stops half-written, and day 26 is not saved.

Day 27 breaks under hurrying clouds.

  A [################################] 257/257 blocks
Day 27 is safe on tape A.

Day 28 breaks clear and cold.

  C [################################] 257/257 blocks
Day 28 is safe on tape C.

Day 29 breaks with a thin rain.

  A [#####################/..........] 174/257 blocks
The power fails! Tape A stops half-written, and day 29 is not saved. Its copy
of day 27 is gone.

Day 30 breaks to a quarrel of gulls.

  B [################################] 257/257 blocks
Day 30 is safe on tape B.

Day 31 breaks in a sea fog.

  A [################################] 257/257 blocks
Day 31 is safe on tape A.

Day 32 breaks with the wind in the west.

You hesitate. That could cost you your last way back to before the storm, and
then nothing could save the Petrel. Type it again if you mean it.

[day 32, vault] > 
[day 32, vault] >   E [#####################/..........] 171/257 blocks
The power fails! Tape E stops half-written, and day 32 is not saved. Its copy
of day 16 is gone.

Day 33 breaks on a flat, bright sea.

No tape holds a day before the storm any more. The Petrel has always sunk, and
always will. You can stay on the island, or quit and begin again.

[day 33, vault] >   A [################################] 257/257 blocks
Day 33 is safe on tape A. Its copy of day 31 is gone.

Day 34 breaks under hurrying clouds.

  B [############/...................] 100/257 blocks
The power fails! Tape B stops half-written, and day 34 is not saved. Its copy
of day 30 is gone.

Day 35 breaks clear and cold.

  A [###############/................] 125/257 blocks
The power fails! Tape A stops half-written, and day 35 is not saved. Its copy
of day 33 is gone.

Day 36 breaks with a thin rain.

  C [#####################/..........] 170/257 blocks
The power fails! Tape C stops half-written, and day 36 is not saved. Its copy
of day 28 is gone.

Day 37 breaks to a quarrel of gulls.

  A [################################] 257/257 blocks
Day 37 is safe on tape A.

Day 38 breaks in a sea fog.

  B [################################] 257/257 blocks
Day 38 is safe on tape B.

Day 39 breaks with the wind in the west.

  A [######/.........................] 49/257 blocks
The power fails! Tape A stops half-written, and day 39 is not saved. Its copy
of day 37 is gone.

Day 40 breaks on a flat, bright sea.

  D [#######################/........] 188/257 blocks
The power fails! Tape D stops half-written, and day 40 is not saved. Its copy
of day 24 is gone.

Day 41 breaks under hurrying clouds.

  A [##########/.....................] 87/257 blocks
The power fails! Tape A stops half-written, and day 41 is not saved.

Day 42 breaks clear and cold.

  B [################################] 257/257 blocks
Day 42 is safe on tape B. Its copy of day 38 is gone.

Day 43 breaks with a thin rain.

  A [##/.............................] 18/257 blocks
The power fails! Tape A stops half-written, and day 43 is not saved.

Day 44 breaks to a quarrel of gulls.

[day 44, vault] >   Tape  Holds   Written   Reused           Next overwritten
  A     (torn)            every 2 nights   tomorrow night
  B     day 42  night 42  every 4 nights   in 2 nights
  C     (torn)            every 8 nights   TONIGHT
  D     (torn)            every 16 nights  in 12 nights
  E     (torn)            every 16 nights  in 4 nights

[day 44, vault] > 
