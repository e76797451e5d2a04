TIME TRAVEL ON FIVE TAPES

You work nights in the records vault on the island of Skerrow. Each evening
you thread one of five tapes, and the old drive backs up the island: every
wave, every sprig of heather. Nobody has ever tried a restore.

On the night of day 20 a storm came. The lighthouse was dark, and the ferry
Petrel was thrown over the sea wall with nine aboard. The power failed too,
and tore that evening's tape.

But there are four others. Walking and travelling take no time. Only sleep
does, and every sleep overwrites a tape.

Type tapes to see them, or help for the commands. Maud, at the lighthouse,
could use a visit.

[day 22, vault] >   B [####################/...........] 164/257 blocks
The power fails! Tape B stops half-written, and day 22 is not saved. Its copy
of day 18 is gone.

Day 23 breaks to a quarrel of gulls.

  A [#################/..............] 137/257 blocks
The power fails! Tape A stops half-written, and day 23 is not saved. Its copy
of day 21 is gone.

Day 24 breaks in a sea fog.

  D [############/...................] 102/257 blocks
The power fails! Tape D stops half-written, and day 24 is not saved. Its copy
of day 8 is gone.

Day 25 breaks with the wind in the west.

  A [######################/.........] 183/257 blocks
The power fails! Tape A stops half-written, and day 25 is not saved.

Day 26 breaks on a flat, bright sea.

  B [######/.........................] 50/257 blocks
The power fails! Tape B stops half-written, and day 26 is not saved.

Day 27 breaks under hurrying clouds.

  A [#####################/..........] 174/257 blocks
The power fails! Tape A stops half-written, and day 27 is not saved.

Day 28 breaks clear and cold.

  C [########################/.......] 193/257 blocks
The power fails! Tape C stops half-written, and day 28 is not saved.

Day 29 breaks with a thin rain.

  A [###/............................] 28/257 blocks
The power fails! Tape A stops half-written, and day 29 is not saved.

Day 30 breaks to a quarrel of gulls.

  B [###/............................] 29/257 blocks
The power fails! Tape B stops half-written, and day 30 is not saved.

Day 31 breaks in a sea fog.

  A [######################/.........] 182/257 blocks
The power fails! Tape A stops half-written, and day 31 is not saved.

Day 32 breaks with the wind in the west.

You hesitate. That could cost you your last way back to before the storm, and
then nothing could save the Petrel. Type it again if you mean it.

[day 32, vault] > You hesitate. That could cost you your last way back to before the storm, and
then nothing could save the Petrel. Type it again if you mean it.

[day 32, vault] >   E [################/...............] 131/257 blocks
The power fails! Tape E stops half-written, and day 32 is not saved. Its copy
of day 16 is gone.

Day 33 breaks on a flat, bright sea.

No tape holds a day before the storm any more. The Petrel has always sunk, and
always will. You can stay on the island, or quit and begin again.

  A [#/..............................] 14/257 blocks
The power fails! Tape A stops half-written, and day 33 is not saved.

Day 34 breaks under hurrying clouds.

  B [###############################/] 252/257 blocks
The power fails! Tape B stops half-written, and day 34 is not saved.

Day 35 breaks clear and cold.

[day 35, vault] >   Tape  Holds   Written  Reused           Next overwritten
  A     (torn)           every 2 nights   TONIGHT
  B     (torn)           every 4 nights   in 3 nights
  C     (torn)           every 8 nights   tomorrow night
  D     (torn)           every 16 nights  in 5 nights
  E     (torn)           every 16 nights  in 13 nights

[day 35, vault] > 
