TIME TRAVEL ON FIVE TAPES

You take up where you left off.
Tape B is damaged.

[day 32, vault] > You hesitate. That could cost you your last way back to before the storm, and
then nothing could save the Petrel. Type it again if you mean it.

[day 32, vault] >   Tape  Holds      Written   Reused           Next overwritten
  A     day 31     night 31  every 2 nights   tomorrow night
  B     (damaged)            every 4 nights   in 2 nights
  C     day 28     night 28  every 8 nights   in 4 nights
  D     day 24     night 24  every 16 nights  in 8 nights
  E     day 16     night 16  every 16 nights  TONIGHT

[day 32, vault] > Tape B fails its checks. The drive refuses it, and you stay where you are.

[day 32, vault] > Day 30 is on none of the tapes, so there's no way there.

[day 32, vault] > 
