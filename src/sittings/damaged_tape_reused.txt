TIME TRAVEL ON FIVE TAPES

You take up where you left off.
Tape B is damaged.

[day 32, vault] > In the vault, you thread tape E. The walls flicker, block by block, and it is
the evening of day 16.

[day 16, vault] >   E [################################] 257/257 blocks
Day 16 is safe on tape E. Its copy of day 16 is gone.

Day 17 breaks in a sea fog.

[day 17, vault] >   A [################################] 257/257 blocks
Day 17 is safe on tape A. Its copy of day 31 is gone.

Day 18 breaks with the wind in the west.

[day 18, vault] >   B [################################] 257/257 blocks
Day 18 is safe on tape B.

Day 19 breaks on a flat, bright sea.

[day 19, vault] >   Tape  Holds   Written   Reused           Next overwritten
  A     day 17  night 33  every 2 nights   TONIGHT
  B     day 18  night 34  every 4 nights   in 3 nights
  C     day 28  night 28  every 8 nights   tomorrow night
  D     day 24  night 24  every 16 nights  in 5 nights
  E     day 16  night 32  every 16 nights  in 13 nights

[day 19, vault] > In the vault, you thread tape B. The walls flicker, block by block, and it is
the evening of day 18.

[day 18, vault] > In the vault, you thread tape C. The walls flicker, block by block, and it is
the evening of day 28.

[day 28, vault] > 
