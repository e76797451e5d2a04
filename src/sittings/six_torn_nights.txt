TIME TRAVEL ON FIVE TAPES

You work nights in the records vault on the island of Skerrow. Each evening
you thread one of five tapes, and the old drive backs up the island: every
wave, every sprig of heather. Nobody has ever tried a restore.

On the night of day 20 a storm came. The lighthouse was dark, and the ferry
Petrel was thrown over the sea wall with nine aboard. The power failed too,
and tore that evening's tape.

But there are four others. Walking and travelling take no time. Only sleep
does, and every sleep overwrites a tape.

Type tapes to see them, or help for the commands. Maud, at the lighthouse,
could use a visit.

[day 22, vault] >   B [#######################/........] 186/257 blocks
The power fails! Tape B stops half-written, and day 22 is not saved. Its copy
of day 18 is gone.

Day 23 breaks to a quarrel of gulls.

  A [#######################/........] 192/257 blocks
The power fails! Tape A stops half-written, and day 23 is not saved. Its copy
of day 21 is gone.

Day 24 breaks in a sea fog.

[day 24, vault] >   D [#######/........................] 60/257 blocks
The power fails! Tape D stops half-written, and day 24 is not saved. Its copy
of day 8 is gone.

Day 25 breaks with the wind in the west.

[day 25, vault] >   A [######/.........................] 56/257 blocks
The power fails! Tape A stops half-written, and day 25 is not saved.

Day 26 breaks on a flat, bright sea.

  B [#######################/........] 192/257 blocks
The power fails! Tape B stops half-written, and day 26 is not saved.

Day 27 breaks under hurrying clouds.

  A [###########/....................] 91/257 blocks
The power fails! Tape A stops half-written, and day 27 is not saved.

Day 28 breaks clear and cold.

[day 28, vault] >   Tape  Holds   Written   Reused           Next overwritten
  A     (torn)            every 2 nights   tomorrow night
  B     (torn)            every 4 nights   in 2 nights
  C     (torn)            every 8 nights   TONIGHT
  D     (torn)            every 16 nights  in 12 nights
  E     day 16  night 16  every 16 nights  in 4 nights

[day 28, vault] > 
