// The ferry can be saved only while there's a way back: an early day, which is one before the
// storm, either live or on a tape. These rules let only the player give it up, and never the power.
import ./rotation { Slot }
import ./timeline { Timeline }
import ./world { storm_day }

fn holds_early_day(timeline: Timeline, slot: Slot) -> Bool {
  timeline.vault.day_on(slot) is some(day) and day <= storm_day
}

pub fn exists(timeline: Timeline) -> Bool {
  not timeline.world.is_after_storm() or Slot.all.any(slot => holds_early_day(timeline, slot))
}

// Whether an early day is on another tape that's reused as seldom as tonight's. One that's reused
// more often isn't enough, as it may not last long enough to fetch the bulb.
pub fn is_kept_elsewhere(timeline: Timeline) -> Bool {
  tonight = timeline.vault.next_slot()
  Slot.all.any(slot => {
    slot != tonight and slot.period >= tonight.period and holds_early_day(timeline, slot)
  })
}

// Whether tonight's backup mustn't fail. A warning would be no use here, since the rotation only
// moves on by sleeping.
pub fn needs_tonights_backup(timeline: Timeline) -> Bool {
  not timeline.world.is_after_storm()
    and not timeline.world.has(:lamp_lit)
    and not is_kept_elsewhere(timeline)
}

pub fn is_lost_by_sleep(timeline: Timeline) -> Bool {
  tonight = timeline.vault.next_slot()
  timeline.world.is_after_storm()
    and holds_early_day(timeline, tonight)
    and not Slot.all.any(slot => slot != tonight and holds_early_day(timeline, slot))
}

pub fn is_lost_by_travel(timeline: Timeline, to: Slot) -> Bool {
  timeline.vault.day_on(to) is not none
    and exists(timeline)
    and not Slot.all.any(slot => holds_early_day(timeline, slot))
}
