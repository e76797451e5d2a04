TIME TRAVEL ON FIVE TAPES

You take up where you left off.

[day 116, lighthouse] >   Tape  Holds    Written    Reused           Next overwritten
  A     day 115  night 129  every 2 nights   tomorrow night
  B     day 112  night 126  every 4 nights   TONIGHT
  C     day 110  night 124  every 8 nights   in 2 nights
  D     day 106  night 120  every 16 nights  in 6 nights
  E     day 114  night 128  every 16 nights  in 14 nights

[day 116, lighthouse] > In the vault, you thread tape E. The walls flicker, block by block, and it is
the evening of day 114.

[day 114, vault] >                             ~ ~                ~~~            ~~ ~
                          ~                     ~ ~
       ~~~  ~ ~   ~~:::::::::::::::::::::::[L]        ~
             ~  :::::::"".."""""""."."""*":::::    ~    ~
             ::::::"".".....*"*******".""*""""::::::   ~        ~
           ::::::"**""."."""".."".""""."*"."""""""":::::
      ~~  :::::*.**.*."."*^^^^^^^"*"..*"""*."*******..::::
    ~     :::**"*"...****^^^^^^^^^"""*""***"*.""*..*."**:::
      ~  ::::".""""".""*"^^^^^^^^^"""""**".."*""*...""""":::
     ~  ::::"".""AAAAAAAAA^^[@]^..".""""....""".*.**....".:::
     ~~:::::*."AAAAAAAAAAAAAAAAA"."...""""""""""**."""..."":[H]
     ~ :::::."AAAAAAAAAAAAAAAAAA."."."."""."""*".""*"..."."::::
       :::*"AAAAAAAAAAAAAAAAAAA".""""*==========".***."""".::::
   ~   :::*AAAAAAAAAAAAAAAAAAi.**"*==============="*"*"""""::::
        ::*AAAAAAAAAAAAAAAAAA"*".*=================""*""""::::
       ~::*AAAAAAAAAAAAAAAAA"*".*==================="*"""::::
        ::""*AAAAAAAAAAAA"""**.*.=================="".**":::    ~
        :::**""****""""."."*"*""..================..."".::: ~ ~ ~
         ::::::*"*""*""""""""**....."===========""."""::::    ~~
            :::::[B]::..""**.***....**".*.."***.".**":::::   ~
   ~                ::::*""*"**.*.*"""**...""..".:::::::
  ~~~~~~              ~::::""""""**":::::::::::[S]::
      ~  ~ ~~              ::::::::::::::::::
     ~     ~~   ~     ~~~                 ~  ~

  V vault   L lighthouse   H harbour   B beach   S sluice   @ you
  A i pines   _ fallen   . " * heather   ^ hill   = lagoon   % mud   W wreck

[day 114, vault] >   B [################################] 257/257 blocks
Day 114 is safe on tape B. Its copy of day 112 is gone.

Day 115 breaks in a sea fog.

  A [################################] 257/257 blocks
Day 115 is safe on tape A. Its copy of day 115 is gone.

Day 116 breaks with the wind in the west.

[day 116, vault] > 
