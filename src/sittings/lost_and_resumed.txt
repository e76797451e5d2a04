TIME TRAVEL ON FIVE TAPES

You take up where you left off.

[day 38, vault] >   Tape  Holds   Written   Reused           Next overwritten
  A     day 37  night 37  every 2 nights   tomorrow night
  B     day 34  night 34  every 4 nights   TONIGHT
  C     day 36  night 36  every 8 nights   in 6 nights
  D     day 24  night 24  every 16 nights  in 2 nights
  E     day 32  night 32  every 16 nights  in 10 nights

[day 38, vault] > No tape holds a day before the storm any more. The Petrel has always sunk, and
always will. You can stay on the island, or quit and begin again.

[day 38, vault] > The reels slow, and stop.
