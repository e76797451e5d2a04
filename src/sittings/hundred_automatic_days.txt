  Seed                7
  World               1,052,672 bytes in 257 blocks
  Days lived          100, ending on day 73
  Petrel saved        yes
  Backups             A 50, B 25, C 12, D 7, E 6
  Power failures      9
  Exact arrivals      9
  Torn tapes refused  1
  Wrong jumps         0

  Tape  Holds   Written    Reused           Next overwritten
  A     day 72  night 121  every 2 nights   tomorrow night
  B     day 69  night 118  every 4 nights   TONIGHT
  C     day 67  night 116  every 8 nights   in 2 nights
  D     day 71  night 120  every 16 nights  in 14 nights
  E     day 63  night 112  every 16 nights  in 6 nights
