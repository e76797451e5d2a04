import ./helpers { pass_night, world_on }
import ./plain_land

test "the full world is a megabyte of land and one block more" {
  world = World.new(1, full_side)
  expect world.image.size == 1024 * 1024 + 4096 and world.blocks() == 257
}

test "a night changes every block, so that two eras differ wherever a tape tears" (seed: u64) {
  before = World.new(seed, 256)
  var after = copy before
  pass_night(edit after)
  for start in 0..before.image.size by block_size {
    expect before.image[start..start + block_size] != after.image[start..start + block_size]
  }
}

test "each fact is kept apart from the rest of the world" (fact: Fact) {
  var world = World.new(9, 64)
  world.set(fact)
  for other in Fact.all { expect world.has(other) == (other == fact) }
  expect world.day() == 1 and world.seed() == 9 and world.water() == 2
  world.set(fact, false)
  expect world == World.new(9, 64)
}

test "the storm wrecks the ferry unless the lamp is lit by then" (is_lit: Bool) {
  var world = world_on(storm_day)
  expect not world.is_after_storm() and not world.has(:ferry_wrecked)
  world.set(:lamp_lit, is_lit)
  pass_night(edit world)
  world.set(:lamp_lit)
  pass_night(edit world)
  expect world.is_after_storm() and world.has(:ferry_wrecked) == (not is_lit)
}

test "the storm fills the lagoon, and an open sluice drains it in three nights" (is_open: Bool) {
  var world = World.new(1, 64)
  world.set(:sluice_open, is_open)
  for day, drained in [3, 2, 1, 0, 0] {
    world = world_on(u64(storm_day + 1 + day), from: world)
    expect Int(world.water()) == if is_open { drained } else { 3 }
  }
}

test "a night changes no fact, except that the storm wrecks a ferry with no lamp to guide it" {
  chosen = each(0..32)
  facts = Fact.all.filter(fact => fact != :ferry_wrecked and (chosen >> Int(fact)) & 1 == 1)
  var world = World.new(1, 64)
  for fact in facts { world.set(fact) }
  while world.day() < 40 {
    pass_night(edit world)
    is_wrecked = world.day() > 20 and not facts.has(:lamp_lit)
    for fact in Fact.all {
      expect world.has(fact) == if fact == :ferry_wrecked { is_wrecked } else { facts.has(fact) }
    }

    expect world.water() > 0 or facts.has(:sluice_open)
  }
}

fn expect_plain_land(seed: u64, side: Side, last_day: u64) {
  var world = World.new(seed, side), plain = List.filled(side * side, u8(0))
  plain_land.generate(edit plain, side, seed)
  for day in 1..last_day {
    plain_land.grow(edit plain, u32.wrap(splitmix.mix(seed ^ splitmix.mix(day))))
    if day == 20 { plain_land.fell_tall_pines(edit plain) }
  }

  world = world_on(last_day, from: world)
  for number, expected in plain {
    cell = world.cell(number % side, number / side)
    expect land.ground_of(cell) == plain_land.ground_of(expected)
    expect land.stage_of(cell) == plain_land.stage_of(expected)
  }
}

test "the land matches a plain version, until after the storm" (seed: u64) {
  expect_plain_land(seed, each(64, 192), 22)
}

test "the full island matches a plain version" { expect_plain_land(1, full_side, 2) }

test "another island's tape brings that island, which grows as it would have" {
  var world = World.new(1, full_side), other = World.new(2, full_side)
  var vault = Vault.new(other.blocks())
  other.back_up_and_pass_night(edit vault, vault.write_length())
  expect world.image[survey_at..land_at] != other.image[survey_at..land_at]
  world.restore(vault, :a)
  pass_night(edit world)
  expect world == other
}
