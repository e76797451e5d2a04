TIME TRAVEL ON FIVE TAPES

You work nights in the records vault on the island of Skerrow. Each evening
you thread one of five tapes, and the old drive backs up the island: every
wave, every sprig of heather. Nobody has ever tried a restore.

On the night of day 20 a storm came. The lighthouse was dark, and the ferry
Petrel was thrown over the sea wall with nine aboard. The power failed too,
and tore that evening's tape.

But there are four others. Walking and travelling take no time. Only sleep
does, and every sleep overwrites a tape.

Type tapes to see them, or help for the commands. Maud, at the lighthouse,
could use a visit.

[day 22, vault] > The beach. The storm has stripped the sand down to the shingle, and uncovered
an iron crank.

[day 22, beach] > You take an iron crank, furred with barnacles.

[day 22, beach] > In the vault, you thread tape E. The walls flicker, block by block, and it is
the evening of day 16.

[day 16, vault] > The harbour. Boats nod at their ropes. On the office's notice board there's a
telegram that you could read.

[day 16, harbour] >     PETREL DUE NIGHT OF DAY 20 STOP BULB SAFE IN STRONGBOX STOP
    COMBINATION 2856 STOP TELL MUM NOT TO WAIT UP STOP EWAN
You note the number, and put the note in your bag.

[day 16, harbour] > The sluice. The gate that drains the lagoon is shut. Its gears are sound, but
the crank was lost on the beach years ago.

[day 16, sluice] > The gate grinds open. From now on the lagoon will fall a fathom a night,
whatever fills it.

[day 16, sluice] >   B [################################] 257/257 blocks
Day 16 is safe on tape B. Its copy of day 18 is gone.

Day 17 breaks in a sea fog.

[day 17, sluice] >   A [################################] 257/257 blocks
Day 17 is safe on tape A. Its copy of day 21 is gone.

Day 18 breaks with the wind in the west.

[day 18, sluice] >   D [#################/..............] 137/257 blocks
The power fails! Tape D stops half-written, and day 18 is not saved. Its copy
of day 8 is gone.

Day 19 breaks on a flat, bright sea.

[day 19, sluice] > The harbour. Boats nod at their ropes. On the office's notice board there's a
telegram that you could read.

[day 19, harbour] > The reels slow, and stop.
