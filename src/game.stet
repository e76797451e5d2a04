// Plays the player's commands, and says what came of each. It uses no ports. A line goes down this
// file from `play` to `take_turn`, which either warns of it or has it carried out. The terms that
// the claims use are defined in game_claims.stet.
part game_claims, game_resume

import ./advice
import ./chart
import ./command { Command, Line }
import ./puzzle
import ./rack
import ./rotation { Slot }
import ./scenes
import ./story { Scene }
import ./tape { Tape }
import ./timeline { Backup, Drive, Setup, Timeline }
import ./traveller { Traveller }
import ./way_back
import ./world { World, storm_day }

// The words of a line that was refused, and how many of its nights came before the warning.
data Warning { words: Text, nights_before: Size }

pub type Game {
  pub readonly timeline: Timeline,
  pub readonly traveller: Traveller,
  pub readonly last_backup: Backup? = none,
  warned_of: Warning? = none,  // The last line, if it was refused with a warning.
}

pub fn Game.new(setup: Setup) -> Game { Game.on(Timeline.new(setup)) }

pub fn Game.on(take timeline: Timeline) -> Game { Game { timeline, traveller: Traveller {} } }

pub fn Game.prompt(self) -> Text { "[day {@timeline.world.day()}, {@traveller.place.name}] > " }

// Whether the last reply ended with a warning.
pub fn Game.has_warned(self) -> Bool { @warned_of is not none }

// Answers a line that isn't blank. A sleep takes a turn for each night, and only a warning cuts it
// short. Confirming that takes it up where it stopped.
pub fn Game.play(edit self, line: Line) -> Text {
  spec first_night = old @timeline.vault.tonight
  spec is_repeat = (old self).is_confirmed_by(line)

  // Any line but a long sleep is just one turn, so all that's claimed of a turn holds for it.
  claim if line.order is not some(:sleep(2..=command.max_nights)) {
    @follows_turn(old self, line, (old self).nights_before_warning(line), result)
  }

  // A sleep takes the nights that were asked for, less those before the warning that it confirms.
  // It takes fewer if it ends with a warning, and never more.
  claim if line.order is some(:sleep(asked)) {
    nights_before_warning = (old self).nights_before_warning(line)
    slept = @timeline.vault.tonight - first_night
    total = nights_before_warning + slept

    // In a real game the `if` is always true: a warning leaves a night to sleep, as is claimed
    // here, and the same words ask for the same number. But a claim is about every Game and Line
    // that the types allow, and those include a warning that has no nights left.
    0 <= slept <= asked
      and if nights_before_warning < asked {
        if @warned_of is some(warning) {
          warning.nights_before == total and total < asked
        } else {
          total == asked
        }
      }
  } else {
    @timeline.vault.tonight == first_night
  }

  // Each of those nights is just what a single sleep would have made it.
  claim if line.order is some(:sleep(_)) { @follows_single_sleeps(old self) }

  // The harm to avoid: sleeping through the loss of the game, with no warning beforehand.
  claim if @is_hopeless() and not (old self).is_hopeless() { is_repeat }

  // A line that confirms a loss isn't warned of again.
  claim if is_repeat and line.order is some(order) and (old self).would_give_up(order) {
    @warned_of is none
  }

  // A warning comes last in its reply, and only if the very next turn would lose the game.
  claim if @warned_of is some(refused) {
    result.ends_with(advice.warning)
      and refused.words == line.words()
      and line.order is some(order)
      and @would_give_up(order)
  }

  // No number of nights touches a tape out of its turn, or undoes a win.
  claim @timeline.vault.keeps_idle_tapes(old @timeline.vault)
  claim if old @traveller.has_saved_ferry { @traveller.has_saved_ferry }

  nights_before_warning = @warning_confirmed_by(line)?.nights_before else 0
  var reply = @take_turn(line, nights_before_warning)
  some(:sleep(asked)) = line.order else return reply
  for turn in nights_before_warning + 1..asked {
    invariant @timeline.vault.keeps_idle_tapes(old @timeline.vault)

    // This holds after every night, and not just the last.
    invariant @follows_single_sleeps(old self)

    // A game that's been given up has nothing left to warn of.
    invariant if is_repeat and (old self).would_give_up(:sleep(asked)) {
      @is_hopeless() and @warned_of is none
    }

    if @warned_of is not none { break }
    spec evening = self
    reply.add("\n\n{@take_turn(line, turn)}")
    proof one_more_night(old self, evening, self)
    proof idle_tapes_stay_untouched(old @timeline, evening.timeline, @timeline)
  }

  reply
}

// Plays one night of a sleep, or the whole of any other line. A sleep's turns count from 0, and
// carry on when its warning is confirmed.
fn Game.take_turn(edit self, line: Line, turn: Size) -> Text {
  spec is_repeat = (old self).is_confirmed_by(line)

  // A warning changes nothing, and the same words are never refused twice running. Any other
  // answer ends the warning, even to a line that isn't understood.
  claim if @warned_of is some(refused) {
    result == advice.warning
      and refused == Warning { words: line.words(), nights_before: turn }
      and not is_repeat
      and identical(self, Game { ..old self, warned_of: @warned_of })
  } else if line.order is some(order) {
    is_outcome(order, old @timeline, @timeline)
  } else {
    identical(self, Game { ..old self, warned_of: none })
  }

  // A night is the same whatever the count, and whether or not it was warned of.
  claim if line.order is some(:sleep(_)) { @follows_single_sleeps(old self) }

  // Trying a torn tape changes nothing either, not even where the player stands.
  claim if line.order is some(:travel(slot)) and (old @timeline).vault.day_on(slot) is none {
    identical(self, Game { ..old self, warned_of: none })
  }

  // The bag and its note come through every jump and every night.
  claim if line.order is some(:sleep(_) | :travel(_) | :travel_to_day(_)) {
    @traveller.bag == old @traveller.bag and @traveller.noted_code == old @traveller.noted_code
  }

  // Any other command takes a step of the puzzle just where and when the story allows it.
  claim if line.order is some(order) and order is not :sleep(_) | :travel(_) | :travel_to_day(_) {
    @scene().follows((old self).scene(), order)
  }

  // The harm to avoid: losing the game by anything but words that are repeated after a warning.
  claim if @is_hopeless() and not (old self).is_hopeless() { is_repeat }

  // Luck has no say in it. Whether a command loses is settled beforehand, and no other is refused.
  spec is_fatal = line.order is some(order) and (old self).would_give_up(order)
  claim (@warned_of is not none) == (is_fatal and not is_repeat)
  claim if @warned_of is none and not (old self).is_hopeless() { @is_hopeless() == is_fatal }
  claim if line.order is some(:sleep(_)) and (old self).is_hopeless() { @is_hopeless() }

  // Sleeping in an early day, with the lamp dark, leaves one on a tape that's reused as seldom as
  // tonight's. So a player can always get one onto D or E.
  claim if line.order is some(:sleep(_)) and (old self).is_before_rescue() {
    any slot: Slot {
      @has_early_day(slot) and slot.period >= old @timeline.vault.next_slot().period
    }
  }

  // A power cut tears the tape unless the way back needs it, and just then it's finished by hand.
  claim if line.order is some(:sleep(_)) and @warned_of is none {
    is_cut = (old @timeline).is_power_cut_due()
    is_needed = (old self).depends_on_tonight()
    @last_backup is some(backup)
      and backup.is_finished_by_hand == (is_cut and is_needed)
      and @timeline.vault.tapes[Int(backup.slot)].is_torn() == (is_cut and not is_needed)
      and backup.slot == old @timeline.vault.next_slot()
  }

  // The game is won just by sleeping through the storm with the lamp lit, and then stays won.
  spec is_rescue = line.order is some(:sleep(_))
    and old @timeline.world.day() == storm_day
    and old @timeline.world.has(:lamp_lit)
  claim @traveller.has_saved_ferry == (old @traveller.has_saved_ferry or is_rescue)

  is_confirmed = @warning_confirmed_by(line) is not none
  @warned_of = none
  order = line.order else return "That means nothing here. Type help for the commands."
  if @is_risky(order) and not is_confirmed {
    @warned_of = Warning { words: line.words(), nights_before: turn }
    return advice.warning
  }

  was_lost = @is_lost()
  reply = @carry_out(order)
  if @is_lost() and not was_lost { "{reply}\n\n{advice.no_way_back}" } else { reply }
}

fn Game.warning_confirmed_by(self, line: Line) -> Warning? {
  warning = try @warned_of
  if warning.words == line.words() { warning } else { none }
}

fn Game.is_risky(self, order: Command) -> Bool {
  claim result == @would_give_up(order)

  if @traveller.has_saved_ferry { return false }
  match order {
    :sleep(_) => way_back.is_lost_by_sleep(@timeline)
    :travel(slot) => way_back.is_lost_by_travel(@timeline, slot)
    :travel_to_day(day) =>
      @timeline.vault.find_day(day) is some(slot) and way_back.is_lost_by_travel(@timeline, slot)
    else => false
  }
}

fn Game.is_lost(self) -> Bool {
  claim result == @is_hopeless()

  not @traveller.has_saved_ferry and not way_back.exists(@timeline)
}

fn Game.carry_out(edit self, order: Command) -> Text {
  claim is_outcome(order, old @timeline, @timeline)

  match order {
    :look => @look()
    :go(place) => {
      @traveller.place = place
      @look()
    }
    :talk => if @traveller.place == :lighthouse {
      scenes.maud(@timeline.world)
    } else {
      "There's nobody here to talk to. Maud is at the lighthouse."
    }
    :read_board => puzzle.read_board(edit @traveller, @timeline.world)
    :pick_up(item) => puzzle.pick_up(item, edit @traveller, edit @timeline)
    :use(item) => puzzle.use(item, edit @traveller, edit @timeline)
    :open_box(code) => puzzle.open_box(code, @traveller, edit @timeline)
    :bag => @traveller.inventory()
    :map => chart.draw(@timeline.world, @traveller.place)
    :tapes => rack.listing(@timeline.vault)
    :sleep(_) => @sleep()
    :sleep_out_of_range => "You can sleep from 1 to {command.max_nights} nights at a time."
    :travel(slot) => @travel(slot)
    :travel_to_day(day) => if @timeline.vault.find_day(day) is some(slot) {
      @travel(slot)
    } else {
      "Day {day} is on none of the tapes, so there's no way there."
    }
    :hint => advice.hint(@traveller, @timeline)
    :help => command.help
    :quit => "The reels slow, and stop."
  }
}

fn Game.look(self) -> Text { scenes.describe(@traveller.place, @timeline.world) }

fn Game.sleep(edit self) -> Text {
  claim @is_hopeless() == ((old self).is_hopeless() or (old self).would_give_up(:sleep(1)))

  is_spared = not @traveller.has_saved_ferry and way_back.needs_tonights_backup(@timeline)
  backup = @timeline.sleep(is_spared)
  @last_backup = backup
  if backup.day == storm_day and @timeline.world.is_ferry_safe() {
    @traveller.has_saved_ferry = true
  }

  "{rack.backup_report(backup, @timeline.world.blocks())}\n\n{scenes.dawn(@timeline.world)}"
}

fn Game.travel(edit self, slot: Slot) -> Text {
  @timeline.travel(slot) catch refusal { return rack.refusal_report(slot, refusal) }
  @traveller.place = :vault
  "In the vault, you thread tape {slot.letter}. The walls flicker, block by block, and it is the evening of "
    + "day {@timeline.world.day()}."
}
