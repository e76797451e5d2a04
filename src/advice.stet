// Hints, and the warning that keeps a player from losing the game unawares. The ferry can be saved
// only while there's a way back: a day before the storm, either live or on a tape.
import ./rotation { Slot }
import ./timeline { Timeline }
import ./traveller { Traveller }
import ./world { World, storm_day }

pub const warning = "You hesitate. That could cost you your last way back to before the storm, and "
  + "then nothing could save the Petrel. Type it again if you mean it."

pub const no_way_back =
  "No tape holds a day before the storm any more. The Petrel has always sunk, "
    + "and always will. You can stay on the island, or quit and begin again."

fn holds_early_day(timeline: Timeline, slot: Slot) -> Bool {
  timeline.vault.day_on(slot) is some(day) and day <= storm_day
}

pub fn has_way_back(timeline: Timeline) -> Bool {
  not timeline.world.is_after_storm() or Slot.all.any(slot => holds_early_day(timeline, slot))
}

// Tonight's tape doesn't count, even if today would be written to it, because the power may fail.
pub fn is_sleep_risky(timeline: Timeline) -> Bool {
  day = timeline.world.day()
  if day < storm_day or (day == storm_day and timeline.world.has(:lamp_lit)) { return false }
  tonight = timeline.vault.next_slot()
  has_way_back(timeline)
    and not Slot.all.any(slot => slot != tonight and holds_early_day(timeline, slot))
}

pub fn is_travel_risky(timeline: Timeline, to: Slot) -> Bool {
  timeline.vault.day_on(to) is not none
    and has_way_back(timeline)
    and not Slot.all.any(slot => holds_early_day(timeline, slot))
}

pub fn hint(traveller: Traveller, timeline: Timeline) -> Text {
  if traveller.has_saved_ferry {
    return "You've saved the Petrel. There's nothing left to mend."
  }

  if not has_way_back(timeline) { return no_way_back }
  if timeline.world.is_after_storm() {
    hint_after_storm(traveller, timeline.world)
  } else {
    hint_before_storm(traveller, timeline.world)
  }
}

fn hint_before_storm(traveller: Traveller, world: World) -> Str {
  if world.has(:lamp_lit) { return "The lamp is lit. Sleep until the storm has passed." }
  if traveller.bag.has(:bulb) { return "Use the bulb at the lighthouse." }
  if not traveller.bag.has(:crank) { return "What the sand hides now, the storm will uncover." }
  if not world.has(:sluice_open) { return "The sluice's gears are still sound. Use the crank." }
  if traveller.noted_code is none {
    return "From day 15, there's something to read at the harbour."
  }

  "The only bulb is on the Petrel. It's a hard thing, but sleep, and let her sink once more."
}

fn hint_after_storm(traveller: Traveller, world: World) -> Text {
  if traveller.bag.has(:bulb) { return "Take the bulb to a day before the storm." }
  if world.has(:lamp_lit) { return "The lamp is no use now. Take the bulb out again." }
  if not traveller.bag.has(:crank) { return "Storms uncover things. Try the beach." }
  if not world.has(:sluice_open) {
    return "The sluice has to be opened before the storm. Travel."
  }

  if traveller.noted_code is none {
    return "Ewan's telegram was at the harbour, before the storm."
  }

  if world.has(:bulb_taken) {
    return "You left the bulb in another time. Fetch it from the wreck again."
  }

  if world.water() == 0 {
    return "The lagoon is dry. Open the strongbox there, and take the bulb."
  }

  "Sleep until the lagoon is dry, but watch the tapes. To keep an early day, travel to it and sleep "
    + "there when D or E is due."
}
