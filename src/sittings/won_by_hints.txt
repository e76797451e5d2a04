TIME TRAVEL ON FIVE TAPES

You work nights in the records vault on the island of Skerrow. Each evening
you thread one of five tapes, and the old drive backs up the island: every
wave, every sprig of heather. Nobody has ever tried a restore.

On the night of day 20 a storm came. The lighthouse was dark, and the ferry
Petrel was thrown over the sea wall with nine aboard. The power failed too,
and tore that evening's tape.

But there are four others. Walking and travelling take no time. Only sleep
does, and every sleep overwrites a tape.

Type tapes to see them, or help for the commands. Maud, at the lighthouse,
could use a visit.

[day 22, vault] > Storms uncover things. Try the beach.

[day 22, vault] > The beach. The storm has stripped the sand down to the shingle, and uncovered
an iron crank.

[day 22, beach] > You take an iron crank, furred with barnacles.

[day 22, beach] > The sluice has to be opened before the storm. Travel.

[day 22, beach] > In the vault, you thread tape E. The walls flicker, block by block, and it is
the evening of day 16.

[day 16, vault] > The sluice's gears are still sound. Use the crank.

[day 16, vault] > The sluice. The gate that drains the lagoon is shut. Its gears are sound, but
the crank was lost on the beach years ago.

[day 16, sluice] > The gate grinds open. From now on the lagoon will fall a fathom a night,
whatever fills it.

[day 16, sluice] > From day 15, there's something to read at the harbour.

[day 16, sluice] > The harbour. Boats nod at their ropes. On the office's notice board there's a
telegram that you could read.

[day 16, harbour] >     PETREL DUE NIGHT OF DAY 20 STOP BULB SAFE IN STRONGBOX STOP
    COMBINATION 5492 STOP TELL MUM NOT TO WAIT UP STOP EWAN
You note the number, and put the note in your bag.

[day 16, harbour] > The only bulb is on the Petrel. It's a hard thing, but sleep, and let her sink
once more.

[day 16, harbour] >   B [################################] 257/257 blocks
Day 16 is safe on tape B. Its copy of day 18 is gone.

Day 17 breaks in a sea fog.

  A [################################] 257/257 blocks
Day 17 is safe on tape A. Its copy of day 21 is gone.

Day 18 breaks with the wind in the west.

  D [################################] 257/257 blocks
Day 18 is safe on tape D. Its copy of day 8 is gone.

Day 19 breaks on a flat, bright sea.

  A [################################] 257/257 blocks
Day 19 is safe on tape A. Its copy of day 17 is gone.

Day 20 breaks yellow and windless. The storm comes tonight.

  B [################################] 257/257 blocks
Day 20 is safe on tape B. Its copy of day 16 is gone.

The storm comes at midnight. You hear the Petrel's horn, twice, and then only
wind. Day 21 breaks on flattened pines.

[day 21, harbour] > Sleep until the lagoon is dry, but watch the tapes. If in doubt, ask again
each night.

[day 21, harbour] >   A [################################] 257/257 blocks
Day 21 is safe on tape A. Its copy of day 19 is gone.

Day 22 breaks with a thin rain.

  C [################################] 257/257 blocks
Day 22 is safe on tape C.

Day 23 breaks to a quarrel of gulls.

  A [################################] 257/257 blocks
Day 23 is safe on tape A. Its copy of day 21 is gone.

Day 24 breaks in a sea fog.

[day 24, harbour] > The lagoon is dry. Open the strongbox there, and take the bulb.

[day 24, harbour] > The lagoon. Shining mud, and a few surprised crabs. The Petrel lies on her
side. In her cabin is a strongbox, which four digits would open.

[day 24, lagoon] > The lid lifts. Inside, dry in its straw, is the bulb that Ewan was bringing
home.

[day 24, lagoon] > The strongbox is open. Take the bulb from the wreck.

[day 24, lagoon] > You take a lighthouse bulb, as big as a melon.

[day 24, lagoon] > Take the bulb to a day before the storm.

[day 24, lagoon] > In the vault, you thread tape E. The walls flicker, block by block, and it is
the evening of day 16.

[day 16, vault] > Use the bulb at the lighthouse.

[day 16, vault] > The lighthouse. The great lens turns around an empty socket. Maud, the keeper,
is polishing the brass, and glad of someone to talk to.

[day 16, lighthouse] > The bulb clicks home, and the lamp blazes out. Now there's only the storm to
wait for.

[day 16, lighthouse] > The lamp is lit. Sleep until the storm has passed.

[day 16, lighthouse] >   B [################################] 257/257 blocks
Day 16 is safe on tape B. Its copy of day 20 is gone.

Day 17 breaks in a sea fog.

  A [################################] 257/257 blocks
Day 17 is safe on tape A. Its copy of day 23 is gone.

Day 18 breaks with the wind in the west.

  E [################################] 257/257 blocks
Day 18 is safe on tape E. Its copy of day 16 is gone.

Day 19 breaks on a flat, bright sea.

  A [################################] 257/257 blocks
Day 19 is safe on tape A. Its copy of day 17 is gone.

Day 20 breaks yellow and windless. The storm comes tonight.

  B [################################] 257/257 blocks
Day 20 is safe on tape B. Its copy of day 16 is gone.

The storm comes at midnight, as it always has. But this time a white beam
swings out through the rain, and far off a small green light hesitates, and
turns. The Petrel ties up at dawn with nine aboard, and a spare bulb that
nobody needs. Maud holds her son's face in both hands and tells him that he's
late.

    *** You have saved the Petrel. ***

The tapes that remember it otherwise will soon be reused. Stay as long as you
like, or quit.

[day 21, lighthouse] > You've saved the Petrel. There's nothing left to mend.

[day 21, lighthouse] > 
