TIME TRAVEL ON FIVE TAPES

You take up where you left off.

[day 19, harbour] > In your bag:
  an iron crank, furred with barnacles
  a note in your own writing: strongbox, 2856

[day 19, harbour] >   Tape  Holds   Written   Reused           Next overwritten
  A     day 17  night 23  every 2 nights   TONIGHT
  B     day 16  night 22  every 4 nights   tomorrow night
  C     (torn)            every 8 nights   in 3 nights
  D     (torn)            every 16 nights  in 15 nights
  E     day 16  night 16  every 16 nights  in 7 nights

[day 19, harbour] >   A [############/...................] 102/257 blocks
The power fails! Tape A stops half-written, and day 19 is not saved. Its copy
of day 17 is gone.

Day 20 breaks yellow and windless. The storm comes tonight.

[day 20, harbour] >   B [######################/.........] 183/257 blocks
The power fails! Tape B stops half-written, and day 20 is not saved. Its copy
of day 16 is gone.

The storm comes at midnight. You hear the Petrel's horn, twice, and then only
wind. Day 21 breaks on flattened pines.

[day 21, harbour] >   A [################################] 257/257 blocks
Day 21 is safe on tape A.

Day 22 breaks with a thin rain.

[day 22, harbour] >   C [#############################/..] 237/257 blocks
The power fails! Tape C stops half-written, and day 22 is not saved.

Day 23 breaks to a quarrel of gulls.

[day 23, harbour] >   A [################################] 257/257 blocks
Day 23 is safe on tape A. Its copy of day 21 is gone.

Day 24 breaks in a sea fog.

[day 24, harbour] > The lagoon. Shining mud, and a few surprised crabs. The Petrel lies on her
side. In her cabin is a strongbox, which four digits would open.

[day 24, lagoon] > The lid lifts. Inside, dry in its straw, is the bulb that Ewan was bringing
home.

[day 24, lagoon] > You take a lighthouse bulb, as big as a melon.

[day 24, lagoon] > In the vault, you thread tape E. The walls flicker, block by block, and it is
the evening of day 16.

[day 16, vault] > The lighthouse. The great lens turns around an empty socket. Maud, the keeper,
is polishing the brass, and glad of someone to talk to.

[day 16, lighthouse] > The bulb clicks home, and the lamp blazes out. Now there's only the storm to
wait for.

[day 16, lighthouse] >   B [################################] 257/257 blocks
Day 16 is safe on tape B.

Day 17 breaks in a sea fog.

[day 17, lighthouse] >   A [################################] 257/257 blocks
Day 17 is safe on tape A. Its copy of day 23 is gone.

Day 18 breaks with the wind in the west.

[day 18, lighthouse] >   E [################################] 257/257 blocks
Day 18 is safe on tape E. Its copy of day 16 is gone.

Day 19 breaks on a flat, bright sea.

[day 19, lighthouse] >   A [###/............................] 29/257 blocks
The power fails! Tape A stops half-written, and day 19 is not saved. Its copy
of day 17 is gone.

Day 20 breaks yellow and windless. The storm comes tonight.

[day 20, lighthouse] >   B [############################/...] 230/257 blocks
The power fails! Tape B stops half-written, and day 20 is not saved. Its copy
of day 16 is gone.

The storm comes at midnight, as it always has. But this time a white beam
swings out through the rain, and far off a small green light hesitates, and
turns. The Petrel ties up at dawn with nine aboard, and a spare bulb that
nobody needs. Maud holds her son's face in both hands and tells him that he's
late.

    *** You have saved the Petrel. ***

The tapes that remember it otherwise will soon be reused. Stay as long as you
like, or quit.

[day 21, lighthouse] > 
