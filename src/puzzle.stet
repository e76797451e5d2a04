// The things that the player can do to the world. Each returns what the player is told.
//
// The lamp needs a bulb before the storm, and the only bulb is in the ferry that the storm sinks.
// Reaching it takes a crank that only appears after the storm, on a gate that only turns before it.
import splitmix
import ./scenes
import ./timeline { Timeline }
import ./traveller { Item, Traveller }
import ./world { World, storm_day }

pub fn combination(world: World) -> u64 { 1000 + splitmix.mix(world.seed()) % 9000 }

fn is_at_wreck(traveller: Traveller, world: World) -> Bool {
  traveller.place == :lagoon and world.has(:ferry_wrecked) and world.water() == 0
}

pub fn read_board(edit traveller: Traveller, world: World) -> Text {
  if traveller.place != :harbour or not scenes.has_telegram(world) {
    return "There's nothing here to read."
  }

  code = combination(world)
  traveller.noted_code = code
  "    PETREL DUE NIGHT OF DAY {storm_day} STOP BULB SAFE IN STRONGBOX STOP\n"
    + "    COMBINATION {code} STOP TELL MUM NOT TO WAIT UP STOP EWAN\n"
    + "You note the number, and put the note in your bag."
}

fn is_within_reach(item: Item, traveller: Traveller, world: World) -> Bool {
  match item {
    :crank => traveller.place == :beach and world.is_after_storm() and not world.has(:crank_taken)
    :bulb => if traveller.place == :lighthouse {
      world.has(:lamp_lit)
    } else {
      is_at_wreck(traveller, world) and world.has(:box_open) and not world.has(:bulb_taken)
    }
  }
}

pub fn pick_up(item: Item, edit traveller: Traveller, edit timeline: Timeline) -> Text {
  if not is_within_reach(item, traveller, timeline.world) {
    return "There's no {item.name} in reach."
  }

  if traveller.bag.has(item) {
    return "This very {item.name} is already in your bag. It seems unwise to let the two meet."
  }

  match item {
    :crank => timeline.set(:crank_taken)
    :bulb if traveller.place == :lighthouse => timeline.set(:lamp_lit, false)
    :bulb => timeline.set(:bulb_taken)
  }

  traveller.bag.add(item)
  "You take {item.description}."
}

pub fn use(item: Item, edit traveller: Traveller, edit timeline: Timeline) -> Str {
  match item {
    :crank => turn_crank(traveller, edit timeline)
    :bulb => fit_bulb(edit traveller, edit timeline)
  }
}

// The crank stays in the bag, so that the gate can be opened again in another past.
fn turn_crank(traveller: Traveller, edit timeline: Timeline) -> Str {
  if not traveller.bag.has(:crank) { return "You have no crank." }
  if traveller.place != :sluice { return "There's nothing here that the crank fits." }
  if timeline.world.has(:sluice_open) { return "The gate is already open." }
  if timeline.world.is_after_storm() {
    return "The crank spins on the sheared gears. You're too late."
  }

  timeline.set(:sluice_open)
  "The gate grinds open. From now on the lagoon will fall a fathom a night, whatever fills it."
}

fn fit_bulb(edit traveller: Traveller, edit timeline: Timeline) -> Str {
  if not traveller.bag.has(:bulb) { return "You have no bulb." }
  if traveller.place != :lighthouse { return "There's nothing here that the bulb fits." }
  if timeline.world.has(:lamp_lit) { return "The lamp is already lit." }
  _ = traveller.bag.swap_remove(:bulb)
  timeline.set(:lamp_lit)
  if timeline.world.has(:ferry_wrecked) {
    "The lamp blazes out over an empty sea, too late. You could take the bulb again."
  } else if timeline.world.is_after_storm() {
    "The bulb clicks home, and the lamp blazes out again."
  } else {
    "The bulb clicks home, and the lamp blazes out. Now there's only the storm to wait for."
  }
}

pub fn open_box(code: u64?, traveller: Traveller, edit timeline: Timeline) -> Str {
  if not is_at_wreck(traveller, timeline.world) { return "There's no strongbox in reach." }
  if timeline.world.has(:box_open) { return "The strongbox is already open." }
  tried = code else traveller.noted_code else return "It wants four digits, as in: open 1234"
  if tried != combination(timeline.world) { return "The dials turn, but the lid holds." }
  timeline.set(:box_open)
  "The lid lifts. Inside, dry in its straw, is the bulb that Ewan was bringing home."
}
