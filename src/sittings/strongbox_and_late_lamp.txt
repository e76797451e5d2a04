TIME TRAVEL ON FIVE TAPES

You work nights in the records vault on the island of Skerrow. Each evening
you thread one of five tapes, and the old drive backs up the island: every
wave, every sprig of heather. Nobody has ever tried a restore.

On the night of day 20 a storm came. The lighthouse was dark, and the ferry
Petrel was thrown over the sea wall with nine aboard. The power failed too,
and tore that evening's tape.

But there are four others. Walking and travelling take no time. Only sleep
does, and every sleep overwrites a tape.

Type tapes to see them, or help for the commands. Maud, at the lighthouse,
could use a visit.

[day 22, vault] > The beach. The storm has stripped the sand down to the shingle, and uncovered
an iron crank.

[day 22, beach] > You take an iron crank, furred with barnacles.

[day 22, beach] > In the vault, you thread tape E. The walls flicker, block by block, and it is
the evening of day 16.

[day 16, vault] > The sluice. The gate that drains the lagoon is shut. Its gears are sound, but
the crank was lost on the beach years ago.

[day 16, sluice] > The gate grinds open. From now on the lagoon will fall a fathom a night,
whatever fills it.

[day 16, sluice] >   B [################################] 257/257 blocks
Day 16 is safe on tape B. Its copy of day 18 is gone.

Day 17 breaks in a sea fog.

  A [################################] 257/257 blocks
Day 17 is safe on tape A. Its copy of day 21 is gone.

Day 18 breaks with the wind in the west.

  D [################################] 257/257 blocks
Day 18 is safe on tape D. Its copy of day 8 is gone.

Day 19 breaks on a flat, bright sea.

  A [################################] 257/257 blocks
Day 19 is safe on tape A. Its copy of day 17 is gone.

Day 20 breaks yellow and windless. The storm comes tonight.

  B [################################] 257/257 blocks
Day 20 is safe on tape B. Its copy of day 16 is gone.

The storm comes at midnight. You hear the Petrel's horn, twice, and then only
wind. Day 21 breaks on flattened pines.

  A [################################] 257/257 blocks
Day 21 is safe on tape A. Its copy of day 19 is gone.

Day 22 breaks with a thin rain.

  C [################################] 257/257 blocks
Day 22 is safe on tape C.

Day 23 breaks to a quarrel of gulls.

  A [################################] 257/257 blocks
Day 23 is safe on tape A. Its copy of day 21 is gone.

Day 24 breaks in a sea fog.

[day 24, sluice] > The lagoon. Shining mud, and a few surprised crabs. The Petrel lies on her
side. In her cabin is a strongbox, which four digits would open.

[day 24, lagoon] > It wants four digits, as in: open 1234

[day 24, lagoon] > The dials turn, but the lid holds.

[day 24, lagoon] > There's no bulb in reach.

[day 24, lagoon] > The lid lifts. Inside, dry in its straw, is the bulb that Ewan was bringing
home.

[day 24, lagoon] > The strongbox is already open.

[day 24, lagoon] > You take a lighthouse bulb, as big as a melon.

[day 24, lagoon] > The lighthouse. The great lens turns around an empty socket. Maud, the keeper,
sits with her back to the sea. She might talk.

[day 24, lighthouse] > The lamp blazes out over an empty sea, too late. You could take the bulb
again.

[day 24, lighthouse] > "It's a lovely light," says Maud. "It's too late. Take it back, if it's any
use to you."

[day 24, lighthouse] > The lamp is no use now. Take the bulb out again.

[day 24, lighthouse] > You take a lighthouse bulb, as big as a melon.

[day 24, lighthouse] > In your bag:
  an iron crank, furred with barnacles
  a lighthouse bulb, as big as a melon

[day 24, lighthouse] > 
