// Plays the player's commands, and says what came of each. It uses no ports.
import ./command { Command }
import ./rack
import ./rotation { Slot }
import ./timeline { Setup, Timeline }

pub type Game { pub readonly timeline: Timeline }

pub fn Game.new(setup: Setup) -> Game { Game { timeline: Timeline.new(setup) } }

pub fn Game.prompt(self) -> Text { "[day {@timeline.world.day()}] > " }

pub fn Game.play(edit self, order: Command) -> Text {
  match order {
    :tapes => rack.listing(@timeline.vault)
    :sleep => @sleep()
    :travel(slot) => @travel(slot)
    :travel_to_day(day) => if @timeline.vault.find_day(day) is some(slot) {
      @travel(slot)
    } else {
      "Day {day} is on none of the tapes, so there's no way there."
    }
    :help => command.help
    :quit => "The reels slow, and stop."
  }
}

fn Game.sleep(edit self) -> Text {
  backup = @timeline.sleep()
  rack.backup_report(backup, @timeline.world.blocks())
}

fn Game.travel(edit self, slot: Slot) -> Text {
  @timeline.travel(slot) catch refusal { return rack.refusal_report(slot, refusal) }
  "You thread tape {slot.letter}. The walls flicker, block by block, and it is the evening of "
    + "day {@timeline.world.day()}."
}
