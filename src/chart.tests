import ./helpers { world_on }

fn picture(world: World) -> Text { draw(world, :vault).lines()[..rows].join("\n") }

test "every place is marked, on any island" (seed: u64, here: Place) {
  drawn = draw(World.new(seed, 64), here)
  expect drawn.count("[@]") == 1 and drawn.count("[") == if here == :lagoon { 6 } else { 5 }
  expect drawn.lines().all(line => line.size <= 78)
}

test "the map shows the storm's work, and the lagoon draining" {
  var world = World.new(1, 64)
  world.set(:sluice_open)
  world = world_on(20, from: world)
  expect picture(world).contains("A") and not picture(world).contains("[W]")
  world = world_on(21, from: world)
  expect picture(world).contains("[W]") and not picture(world).contains("A")
  expect picture(world).contains("=") and not picture(world).contains("%")
  world = world_on(24, from: world)
  expect picture(world).contains("%") and not picture(world).contains("=")
}
