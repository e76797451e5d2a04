fn played(seed: u64, power_cuts: timeline.Percent, days: Int) -> Autoplayer {
  var player = Autoplayer.new(Setup { seed, power_cuts, side: 64 })
  while player.tally.nights < days { player.step() }
  player
}

test "it saves the ferry and every jump is right" (seed: u64, power_cuts: timeline.Percent) {
  player = played(seed, power_cuts, 96)
  expect player.game.traveller.has_saved_ferry
  expect player.tally.wrong_jumps == 0 and player.tally.arrivals >= 2
  expect player.tally.writes == [48, 24, 12, 6, 6]
}

test "a thousand days meet both sound and torn tapes" {
  tally = played(1, 12, 1000).tally
  expect tally.arrivals > 50 and tally.refusals > 3 and tally.wrong_jumps == 0
  expect 80 < tally.power_failures < 160
}

test "it notices a world that isn't the one that was saved, or a tape that should be refused" {
  var player = played(1, 0, 0)
  player.expected[Int(Slot.e)] = each(Expectation.arrival(0), Expectation.refusal)
  _ = player.travel(:e)
  expect player.tally == Tally { wrong_jumps: 1 }
}

test "its hash notices a flipped bit, or two pieces that have changed places" (seed: u64, at: u32) {
  var rng = random.new(seed)
  image = rng.bytes(2 * hashed_size + each(0, 4096))
  var flipped = copy image
  flipped[Int(at) / 8 % image.size] ^= u8(1) << (Int(at) % 8)
  expect hash(flipped) != hash(image)
  expect hash(concat([image[hashed_size..], image[..hashed_size]])) != hash(image)
}
