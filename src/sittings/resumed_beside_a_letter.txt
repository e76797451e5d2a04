TIME TRAVEL ON FIVE TAPES

You take up where you left off.

[day 16, beach] > The beach. Smooth, deep sand. They say that everything Skerrow ever lost is
somewhere under it.

[day 16, beach] > In the vault, you thread tape B. The walls flicker, block by block, and it is
the evening of day 16.

[day 16, vault] > 
