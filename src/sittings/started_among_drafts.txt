TIME TRAVEL ON FIVE TAPES

You work nights in the records vault on the island of Skerrow. Each evening
you thread one of five tapes, and the old drive backs up the island: every
wave, every sprig of heather. Nobody has ever tried a restore.

On the night of day 20 a storm came. The lighthouse was dark, and the ferry
Petrel was thrown over the sea wall with nine aboard. The power failed too,
and tore that evening's tape.

But there are four others. Walking and travelling take no time. Only sleep
does, and every sleep overwrites a tape.

Type tapes to see them, or help for the commands. Maud, at the lighthouse,
could use a visit.

[day 22, vault] > In the vault, you thread tape E. The walls flicker, block by block, and it is
the evening of day 16.

[day 16, vault] >   B [################################] 257/257 blocks
Day 16 is safe on tape B. Its copy of day 18 is gone.

Day 17 breaks in a sea fog.

[day 17, vault] >   Tape  Holds   Written   Reused           Next overwritten
  A     day 21  night 21  every 2 nights   TONIGHT
  B     day 16  night 22  every 4 nights   in 3 nights
  C     (torn)            every 8 nights   in 5 nights
  D     day 8   night 8   every 16 nights  tomorrow night
  E     day 16  night 16  every 16 nights  in 9 nights

[day 17, vault] > In the vault, you thread tape B. The walls flicker, block by block, and it is
the evening of day 16.

[day 16, vault] > The beach. Smooth, deep sand. They say that everything Skerrow ever lost is
somewhere under it.

[day 16, beach] > 
