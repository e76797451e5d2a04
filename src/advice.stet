// Hints, and the warning that keeps a player from losing the game unawares.
import ./timeline { Timeline }
import ./traveller { Traveller }
import ./way_back
import ./world { World }

pub const warning = "You hesitate. That could cost you your last way back to before the storm, and "
  + "then nothing could save the Petrel. Type it again if you mean it."

pub const no_way_back =
  "No tape holds a day before the storm any more. The Petrel has always sunk, "
    + "and always will. You can stay on the island, or quit and begin again."

pub fn hint(traveller: Traveller, timeline: Timeline) -> Text {
  if traveller.has_saved_ferry {
    return "You've saved the Petrel. There's nothing left to mend."
  }

  if not way_back.exists(timeline) { return no_way_back }
  if timeline.world.is_after_storm() {
    hint_after_storm(traveller, timeline)
  } else {
    hint_before_storm(traveller, timeline.world)
  }
}

fn hint_before_storm(traveller: Traveller, world: World) -> Str {
  if world.has(:lamp_lit) { return "The lamp is lit. Sleep until the storm has passed." }
  if traveller.bag.has(:bulb) { return "Use the bulb at the lighthouse." }
  if not traveller.bag.has(:crank) { return "What the sand hides now, the storm will uncover." }
  if not world.has(:sluice_open) { return "The sluice's gears are still sound. Use the crank." }
  if traveller.noted_code is none {
    return "From day 15, there's something to read at the harbour."
  }

  "The only bulb is on the Petrel. It's a hard thing, but sleep, and let her sink once more."
}

fn hint_after_storm(traveller: Traveller, timeline: Timeline) -> Text {
  world = timeline.world
  if traveller.bag.has(:bulb) { return "Take the bulb to a day before the storm." }
  if world.has(:lamp_lit) { return "The lamp is no use now. Take the bulb out again." }
  if not traveller.bag.has(:crank) { return "Storms uncover things. Try the beach." }
  if not world.has(:sluice_open) {
    return "The sluice has to be opened before the storm. Travel."
  }

  if world.has(:bulb_taken) {
    return "You left the bulb in another time, and this wreck is empty. Travel to before the storm."
  }

  if world.has(:box_open) {
    return "The strongbox is open. Take the bulb from the wreck."
  }

  if traveller.noted_code is none {
    return "Ewan's telegram was at the harbour, before the storm."
  }

  if world.water() == 0 {
    return "The lagoon is dry. Open the strongbox there, and take the bulb."
  }

  if not way_back.is_kept_elsewhere(timeline) {
    return "Your way back needs tonight's tape. Travel to before the storm, and sleep there."
  }

  "Sleep until the lagoon is dry, but watch the tapes. If in doubt, ask again each night."
}
