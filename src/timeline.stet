// The time machine: the live world, its five tapes and the unreliable power that writes them.
import random
import ./rotation { Night, Slot }
import ./tape { Refusal, Tape, block_size }
import ./vault { Vault }
import ./world { Side, World, full_side, storm_day }

// The story opens on this day, with the earlier nights' backups already made.
pub const opening_day = 22

pub type Percent = Int where 0 <= it <= 100

pub data Setup { seed: u64, power_cuts: Percent, side: Side = full_side }

// What became of one night's backup.
pub data Backup {
  slot: Slot,
  day: u64,
  replaced: u64?,  // The day that the tape held before.
  torn_at: Size?,  // About which block the drive had reached, if the power failed.
  // Whether the power would have failed, had the backup not been spared.
  is_finished_by_hand: Bool,
}

pub type Timeline {
  pub readonly world: World,
  pub readonly vault: Vault,
  power_cuts: Percent,
  // This isn't in the world, or going back would replay the same power failures.
  power: random.Rng,
}
  claim has_true_labels(@vault)
  claim every slot: Slot { @vault.tapes[Int(slot)].blocks == @world.blocks() }

// Whether each tape carries a world of the day that it's listed under.
spec fn has_true_labels(vault: Vault) -> Bool {
  every slot: Slot {
    if vault.day_on(slot) is some(day) { world.day_in(vault.tapes[Int(slot)].image()) == day }
  }
}

pub fn Timeline.new(setup: Setup) -> Timeline {
  Timeline.watched(setup, (_, _) => {})
}

// Lives through the nights before the story, and shows `at_bedtime` the world before each backup.
// They're the same in every game: only the storm cut the power.
pub fn Timeline.watched(setup: Setup, at_bedtime: fn(Night, World)) -> Timeline {
  var world = World.new(setup.seed, setup.side)
  var vault = Vault.new(world.blocks())
  while world.day() < opening_day {
    invariant has_true_labels(vault)

    at_bedtime(vault.tonight, world)
    length = vault.write_length()
    written = if world.day() == storm_day { length / 2 } else { length }
    world.back_up_and_pass_night(edit vault, written)
  }

  Timeline { world, vault, power_cuts: setup.power_cuts, power: random.new(setup.seed) }
}

// All of a timeline but its world and its tapes.
pub data Drive { tonight: Night, power_cuts: Percent, power: random.Rng }

pub fn Timeline.drive(self) -> Drive {
  Drive { tonight: @vault.tonight, power_cuts: @power_cuts, power: @power }
}

// Puts a timeline together again. Each tape that wasn't found is damaged.
pub fn Timeline.resume(drive: Drive, take world: World, take found: [Tape?; 5]) -> Timeline {
  claim every slot: Slot {
    is_resumed(result.vault.tapes[Int(slot)], old found[Int(slot)], world.blocks())
  }

  blocks = world.blocks()
  tapes = [
    or_damaged(found[0].take(), blocks),
    or_damaged(found[1].take(), blocks),
    or_damaged(found[2].take(), blocks),
    or_damaged(found[3].take(), blocks),
    or_damaged(found[4].take(), blocks),
  ]

  vault = Vault.of(drive.tonight, tapes)
  Timeline { world, vault, power_cuts: drive.power_cuts, power: drive.power }
}

// A tape comes back just as it was found, unless the drive couldn't have written it for a world of
// this size. Then it's damaged, like one that wasn't found. No other tape has a say.
pub spec fn is_resumed(tape: Tape, found: Tape?, blocks: Int) -> Bool {
  if found is some(given)
      and given.blocks == blocks
      and given.is_as_marked()
      and is_true_to_label(given) {
    tape == given
  } else {
    tape.is_damaged() and tape.blocks == blocks
  }
}

spec fn is_true_to_label(tape: Tape) -> Bool {
  if tape.label() returns label { world.day_in(tape.image()) == label.day }
}

fn or_damaged(take found: Tape?, blocks: Size) -> Tape {
  claim is_resumed(result, old found, blocks)

  tape = take found else return Tape.damaged(blocks)
  if tape.blocks != blocks or not tape.passes_checks() { return Tape.damaged(blocks) }
  label = tape.label() catch _ { return tape }
  if world.day_in(tape.image()) == label.day { tape } else { Tape.damaged(blocks) }
}

// Whether one night has passed since `before`. The tape whose turn it was is torn, or else holds
// the world of that evening under its day, and the other four are untouched.
pub spec fn Timeline.follows_night(self, before: Timeline) -> Bool {
  slot = rotation.slot_for(before.vault.tonight)
  @vault.tonight == before.vault.tonight + 1
    and @world.day() == before.world.day() + 1
    and (@vault.tapes[Int(slot)].is_torn() or @has_saved(before.world, slot))
    and every other: Slot {
      if other != slot { @vault.tapes[Int(other)] == before.vault.tapes[Int(other)] }
    }
}

pub spec fn Timeline.has_saved(self, saved: World, slot: Slot) -> Bool {
  @vault.tapes[Int(slot)].holds(saved.image) and @vault.day_on(slot) == saved.day()
}

// Whether the luck is against tonight's backup.
pub spec fn Timeline.is_power_cut_due(self) -> Bool {
  var power = @power
  power.below(100) < @power_cuts
}

// Backs up the world as it stands, and then lets the night pass. If the backup `is_spared`, the
// power doesn't fail.
pub fn Timeline.sleep(edit self, is_spared: Bool = false) -> Backup {
  claim @follows_night(old self)
  claim if old @world.day() == storm_day { @world.is_ferry_safe() == old @world.has(:lamp_lit) }

  // The night uses its own tape, which is torn just if that's what the player is told.
  claim result.slot == rotation.slot_for(old @vault.tonight)
  claim @vault.tapes[Int(result.slot)].is_torn() == (result.torn_at is not none)

  claim (result.torn_at is not none) == ((old self).is_power_cut_due() and not is_spared)
  claim result.is_finished_by_hand == ((old self).is_power_cut_due() and is_spared)
  claim result.day == old @world.day() and result.replaced == (old @vault).day_on(result.slot)

  (slot, day, length) = (@vault.next_slot(), @world.day(), @vault.write_length())
  replaced = @vault.day_on(slot)
  powered = if @power.below(100) < @power_cuts { @power.between(1, length - 1) } else { length }
  written = if is_spared { length } else { powered }
  @world.back_up_and_pass_night(edit @vault, written)
  torn_at: Size? = if written < length { written * @world.blocks() / length } else { none }
  Backup { slot, day, replaced, torn_at, is_finished_by_hand: is_spared and powered < length }
}

pub fn Timeline.travel(edit self, slot: Slot) fails Refusal {
  claim @vault == old @vault
  claim if @vault.tapes[Int(slot)].is_torn() { fails :torn }
  claim if fails { @world == old @world } else { @vault.tapes[Int(slot)].holds(@world.image) }
  claim if @vault.day_on(slot) is some(day) { succeeds and @world.day() == day } else { fails }
  claim never panics
  claim terminates

  @world.restore(@vault, slot)
}

pub fn Timeline.set(edit self, fact: world.Fact, is_so: Bool = true) { @world.set(fact, is_so) }
