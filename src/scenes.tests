import ./helpers { world_on }

test "the telegram is up from day 15 until the storm" {
  for day in [u64(8), 14, 15, 20, 21] {
    expect describe(:harbour, world_on(day)).contains("telegram") == (day is 15 | 20)
  }
}

test "the storm changes every place but the vault" (place: Place) {
  expect (describe(place, world_on(20)) == describe(place, world_on(21))) == (place == :vault)
}

test "Maud's grief points to the puzzle" {
  expect maud(world_on(20)).contains("bringing a new bulb")
  for clue in ["strongbox", "harbour", "lagoon", "sluice"] {
    expect maud(world_on(21)).contains(clue)
  }
}
