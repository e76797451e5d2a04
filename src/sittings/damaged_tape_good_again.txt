TIME TRAVEL ON FIVE TAPES

You take up where you left off.

[day 120, vault] >   Tape  Holds    Written    Reused           Next overwritten
  A     day 119  night 135  every 2 nights   tomorrow night
  B     day 118  night 134  every 4 nights   in 2 nights
  C     day 116  night 132  every 8 nights   in 4 nights
  D     day 106  night 120  every 16 nights  TONIGHT
  E     day 114  night 128  every 16 nights  in 8 nights

[day 120, vault] > In the vault, you thread tape B. The walls flicker, block by block, and it is
the evening of day 118.

[day 118, vault] > 
