TIME TRAVEL ON FIVE TAPES

You take up where you left off.
Tape B is damaged.

[day 116, vault] >   Tape  Holds      Written    Reused           Next overwritten
  A     day 115    night 131  every 2 nights   tomorrow night
  B     (damaged)             every 4 nights   in 2 nights
  C     day 110    night 124  every 8 nights   TONIGHT
  D     day 106    night 120  every 16 nights  in 4 nights
  E     day 114    night 128  every 16 nights  in 12 nights

[day 116, vault] >   C [################################] 257/257 blocks
Day 116 is safe on tape C. Its copy of day 110 is gone.

Day 117 breaks on a flat, bright sea.

  A [################################] 257/257 blocks
Day 117 is safe on tape A. Its copy of day 115 is gone.

Day 118 breaks under hurrying clouds.

  B [################################] 257/257 blocks
Day 118 is safe on tape B.

Day 119 breaks clear and cold.

  A [################################] 257/257 blocks
Day 119 is safe on tape A. Its copy of day 117 is gone.

Day 120 breaks with a thin rain.

[day 120, vault] >   Tape  Holds    Written    Reused           Next overwritten
  A     day 119  night 135  every 2 nights   tomorrow night
  B     day 118  night 134  every 4 nights   in 2 nights
  C     day 116  night 132  every 8 nights   in 4 nights
  D     day 106  night 120  every 16 nights  TONIGHT
  E     day 114  night 128  every 16 nights  in 8 nights

[day 120, vault] > 
