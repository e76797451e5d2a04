TIME TRAVEL ON FIVE TAPES

You work nights in the records vault on the island of Skerrow. Each evening
you thread one of five tapes, and the old drive backs up the island: every
wave, every sprig of heather. Nobody has ever tried a restore.

On the night of day 20 a storm came. The lighthouse was dark, and the ferry
Petrel was thrown over the sea wall with nine aboard. The power failed too,
and tore that evening's tape.

But there are four others. Walking and travelling take no time. Only sleep
does, and every sleep overwrites a tape.

Type tapes to see them, or help for the commands. Maud, at the lighthouse,
could use a visit.

[day 22, vault] >   B [################################] 257/257 blocks
Day 22 is safe on tape B. Its copy of day 18 is gone.

Day 23 breaks to a quarrel of gulls.

  A [################################] 257/257 blocks
Day 23 is safe on tape A. Its copy of day 21 is gone.

Day 24 breaks in a sea fog.

  D [################################] 257/257 blocks
Day 24 is safe on tape D. Its copy of day 8 is gone.

Day 25 breaks with the wind in the west.

[day 25, vault] >   Tape  Holds   Written   Reused           Next overwritten
  A     day 23  night 23  every 2 nights   TONIGHT
  B     day 22  night 22  every 4 nights   tomorrow night
  C     (torn)            every 8 nights   in 3 nights
  D     day 24  night 24  every 16 nights  in 15 nights
  E     day 16  night 16  every 16 nights  in 7 nights

[day 25, vault] > In the vault, you thread tape A. The walls flicker, block by block, and it is
the evening of day 23.

[day 23, vault] > 
