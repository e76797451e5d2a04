// Whole sittings on the island, word for word.
import server/scenarios
import ../main { sitting, transcript, with_tool }

test "a player may use other words for the commands" with scenarios {
  with_tool(() => {
    script = "?, i, walk to the lighthouse, talk to Maud, harbor, x, go home, beach, "
      + "pick up the iron crank, restore tape e, ask, sluice, open the gate, turn crank, "
      + "light, inventory, t, travel 99, travel c, q, look"
    expect sitting(script, "--seed 1 --power-cuts 0") == transcript("other_words")
  })
}

test "the strongbox opens to its number, and a late lamp gives its bulb back" with scenarios {
  with_tool(() => {
    script = "go beach, take crank, travel e, go sluice, use crank, sleep 8, go lagoon, open, "
      + "open 1234, take bulb, open 4730, open, take bulb, go lighthouse, use bulb, talk, "
      + "hint, take bulb, bag"
    expect sitting(script, "--seed 2 --power-cuts 0") == transcript("strongbox_and_late_lamp")
  })
}

test "there is a hint at each step of the way to the rescue" with scenarios {
  with_tool(() => {
    script = "hint, go beach, take crank, hint, travel e, hint, go sluice, use crank, hint, "
      + "go harbour, read, hint, sleep 5, hint, sleep 3, hint, go lagoon, open, hint, "
      + "take bulb, hint, travel e, hint, go lighthouse, use bulb, hint, sleep 5, hint"
    expect sitting(script, "--seed 6 --power-cuts 0") == transcript("won_by_hints")
  })
}
