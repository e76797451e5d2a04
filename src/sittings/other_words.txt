TIME TRAVEL ON FIVE TAPES

You work nights in the records vault on the island of Skerrow. Each evening
you thread one of five tapes, and the old drive backs up the island: every
wave, every sprig of heather. Nobody has ever tried a restore.

On the night of day 20 a storm came. The lighthouse was dark, and the ferry
Petrel was thrown over the sea wall with nine aboard. The power failed too,
and tore that evening's tape.

But there are four others. Walking and travelling take no time. Only sleep
does, and every sleep overwrites a tape.

Type tapes to see them, or help for the commands. Maud, at the lighthouse,
could use a visit.

[day 22, vault] >   go PLACE        vault, lighthouse, harbour, beach, sluice or lagoon
  look, talk      see where you are, or speak to whoever is there
  take THING      put something in your bag
  use THING       put it to work where you are
  read, open 1234 read a notice, or try a combination
  bag, map        see what you carry, or the whole island
  tapes           list the days that survive on tape
  travel E        restore a tape, by its letter or its day
  sleep           back up today, and wake tomorrow
  sleep 8         sleep several nights in a row, up to 100
  hint, help, quit

[day 22, vault] > Your bag is empty. Whatever you put in it will travel with you.

[day 22, vault] > The lighthouse. The great lens turns around an empty socket. Maud, the keeper,
sits with her back to the sea. She might talk.

[day 22, lighthouse] > "One bulb," says Maud. "That's all I needed, and it was on the Petrel. My Ewan
had it in his strongbox. He even wired the combination to the harbour. Now
it's all at the bottom of the lagoon, and the sluice won't shift."

[day 22, lighthouse] > The harbour. The storm took the harbour office, notice board and all. Nine
lanterns stand on the quay.

[day 22, harbour] > The harbour. The storm took the harbour office, notice board and all. Nine
lanterns stand on the quay.

[day 22, harbour] > That means nothing here. Type help for the commands.

[day 22, harbour] > The beach. The storm has stripped the sand down to the shingle, and uncovered
an iron crank.

[day 22, beach] > You take an iron crank, furred with barnacles.

[day 22, beach] > In the vault, you thread tape E. The walls flicker, block by block, and it is
the evening of day 16.

[day 16, vault] > There's nobody here to talk to. Maud is at the lighthouse.

[day 16, vault] > The sluice. The gate that drains the lagoon is shut. Its gears are sound, but
the crank was lost on the beach years ago.

[day 16, sluice] > The gate grinds open. From now on the lagoon will fall a fathom a night,
whatever fills it.

[day 16, sluice] > The gate is already open.

[day 16, sluice] > You have no bulb.

[day 16, sluice] > In your bag:
  an iron crank, furred with barnacles

[day 16, sluice] >   Tape  Holds   Written   Reused           Next overwritten
  A     day 21  night 21  every 2 nights   tomorrow night
  B     day 18  night 18  every 4 nights   TONIGHT
  C     (torn)            every 8 nights   in 6 nights
  D     day 8   night 8   every 16 nights  in 2 nights
  E     day 16  night 16  every 16 nights  in 10 nights

[day 16, sluice] > Day 99 is on none of the tapes, so there's no way there.

[day 16, sluice] > Tape C is torn: it starts in one era and ends in another. The drive refuses
it, and you stay where you are.

[day 16, sluice] > The reels slow, and stop.
