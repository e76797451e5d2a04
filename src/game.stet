// Plays the player's commands, and says what came of each. It uses no ports.
import ./advice
import ./chart
import ./command { Command }
import ./puzzle
import ./rack
import ./rotation { Slot }
import ./scenes
import ./timeline { Backup, Setup, Timeline }
import ./traveller { Traveller }
import ./way_back

pub type Game {
  pub readonly timeline: Timeline,
  pub readonly traveller: Traveller,
  pub readonly last_backup: Backup? = none,
  warned_of: Command? = none,  // Repeating this at once overrides its warning.
}

pub fn Game.new(setup: Setup) -> Game { Game.on(Timeline.new(setup)) }

pub fn Game.on(take timeline: Timeline) -> Game { Game { timeline, traveller: Traveller {} } }

pub fn Game.prompt(self) -> Text { "[day {@timeline.world.day()}, {@traveller.place.name}] > " }

pub fn Game.play(edit self, order: Command) -> Text {
  // A warning changes nothing, and the same command is never refused twice running.
  claim if @warned_of is some(refused) {
    result == advice.warning
      and refused == order
      and old @warned_of != order
      and identical(self, Game { ..old self, warned_of: @warned_of })
  } else {
    is_outcome(order, old @timeline, @timeline)
  }

  if @warned_of.take() != order and @is_risky(order) {
    @warned_of = order
    return advice.warning
  }

  was_lost = @is_lost()
  reply = @carry_out(order)
  if @is_lost() and not was_lost { "{reply}\n\n{advice.no_way_back}" } else { reply }
}

// What each command that's obeyed does to the tapes and the calendar. Only a sleep touches a tape,
// and only a sleep or a jump changes the day.
spec fn is_outcome(order: Command, before: Timeline, after: Timeline) -> Bool {
  if order is :sleep { return after.follows_night(before) }
  after.vault == before.vault and match order {
    :travel(slot) => if before.vault.day_on(slot) is none {
      after.world == before.world
    } else {
      before.has_saved(after.world, slot)
    }
    :travel_to_day(day) => if every slot: Slot { before.vault.day_on(slot) != day } {
      after.world == before.world
    } else {
      after.world.day() == day and any slot: Slot { before.has_saved(after.world, slot) }
    }
    :pick_up(_) | :use(_) | :open_box(_) => after.world.day() == before.world.day()
    else => after.world == before.world
  }
}

fn Game.is_lost(self) -> Bool {
  not @traveller.has_saved_ferry and not way_back.exists(@timeline)
}

fn Game.is_risky(self, order: Command) -> Bool {
  if @traveller.has_saved_ferry { return false }
  match order {
    :sleep => way_back.is_lost_by_sleep(@timeline)
    :travel(slot) => way_back.is_lost_by_travel(@timeline, slot)
    :travel_to_day(day) =>
      @timeline.vault.find_day(day) is some(slot) and way_back.is_lost_by_travel(@timeline, slot)
    else => false
  }
}

fn Game.carry_out(edit self, order: Command) -> Text {
  claim is_outcome(order, old @timeline, @timeline)

  match order {
    :look => @look()
    :go(place) => {
      @traveller.place = place
      @look()
    }
    :talk => if @traveller.place == :lighthouse {
      scenes.maud(@timeline.world)
    } else {
      "There's nobody here to talk to. Maud is at the lighthouse."
    }
    :read_board => puzzle.read_board(edit @traveller, @timeline.world)
    :pick_up(item) => puzzle.pick_up(item, edit @traveller, edit @timeline)
    :use(item) => puzzle.use(item, edit @traveller, edit @timeline)
    :open_box(code) => puzzle.open_box(code, @traveller, edit @timeline)
    :bag => @traveller.inventory()
    :map => chart.draw(@timeline.world, @traveller.place)
    :tapes => rack.listing(@timeline.vault)
    :sleep => @sleep()
    :travel(slot) => @travel(slot)
    :travel_to_day(day) => if @timeline.vault.find_day(day) is some(slot) {
      @travel(slot)
    } else {
      "Day {day} is on none of the tapes, so there's no way there."
    }
    :hint => advice.hint(@traveller, @timeline)
    :help => command.help
    :quit => "The reels slow, and stop."
  }
}

fn Game.look(self) -> Text { scenes.describe(@traveller.place, @timeline.world) }

fn Game.sleep(edit self) -> Text {
  is_spared = not @traveller.has_saved_ferry and way_back.needs_tonights_backup(@timeline)
  backup = @timeline.sleep(is_spared)
  @last_backup = backup
  if @timeline.world.is_ferry_safe() { @traveller.has_saved_ferry = true }
  "{rack.backup_report(backup, @timeline.world.blocks())}\n\n{scenes.dawn(@timeline.world)}"
}

fn Game.travel(edit self, slot: Slot) -> Text {
  @timeline.travel(slot) catch refusal { return rack.refusal_report(slot, refusal) }
  @traveller.place = :vault
  "In the vault, you thread tape {slot.letter}. The walls flicker, block by block, and it is the evening of "
    + "day {@timeline.world.day()}."
}
