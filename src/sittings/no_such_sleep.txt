TIME TRAVEL ON FIVE TAPES

You work nights in the records vault on the island of Skerrow. Each evening
you thread one of five tapes, and the old drive backs up the island: every
wave, every sprig of heather. Nobody has ever tried a restore.

On the night of day 20 a storm came. The lighthouse was dark, and the ferry
Petrel was thrown over the sea wall with nine aboard. The power failed too,
and tore that evening's tape.

But there are four others. Walking and travelling take no time. Only sleep
does, and every sleep overwrites a tape.

Type tapes to see them, or help for the commands. Maud, at the lighthouse,
could use a visit.

[day 22, vault] > You can sleep from 1 to 100 nights at a time.

[day 22, vault] > You can sleep from 1 to 100 nights at a time.

[day 22, vault] > You can sleep from 1 to 100 nights at a time.

[day 22, vault] > That means nothing here. Type help for the commands.

[day 22, vault] > That means nothing here. Type help for the commands.

[day 22, vault] > That means nothing here. Type help for the commands.

[day 22, vault] > That means nothing here. Type help for the commands.

[day 22, vault] > That means nothing here. Type help for the commands.

[day 22, vault] >   Tape  Holds   Written   Reused           Next overwritten
  A     day 21  night 21  every 2 nights   tomorrow night
  B     day 18  night 18  every 4 nights   TONIGHT
  C     (torn)            every 8 nights   in 6 nights
  D     day 8   night 8   every 16 nights  in 2 nights
  E     day 16  night 16  every 16 nights  in 10 nights

[day 22, vault] >   B [################################] 257/257 blocks
Day 22 is safe on tape B. Its copy of day 18 is gone.

Day 23 breaks to a quarrel of gulls.

[day 23, vault] > 
