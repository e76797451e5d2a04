// Takes a game apart for a save, and puts it together again for the next sitting.
part of game

// All that lasts from one sitting to the next, apart from the world and the tapes.
pub data Progress {
  drive: Drive,
  traveller: Traveller,
  is_lost: Bool,  // The tapes can't tell us this, if some have been damaged since.
}

pub fn Game.progress(self) -> Progress {
  Progress { drive: @timeline.drive(), traveller: @traveller, is_lost: @is_lost() }
}

// Resuming without these tapes would lose the game.
pub data Stranded { damaged: List<Slot> }

// Takes up a game where it was left. Each tape that wasn't found is damaged.
pub fn Game.resume(progress: Progress, take world: World, take found: [Tape?; 5]) -> Game {
  // The harm to avoid: a game that's lost to damage.
  claim if succeeds and result.is_hopeless() { progress.is_lost }

  // It's refused only if it wasn't over, and no early day is left, live or on a tape.
  claim if fails {
    not progress.is_lost
      and not progress.traveller.has_saved_ferry
      and world.day() > storm_day
      and every slot: Slot, tape: Tape {
        if timeline.is_resumed(tape, old found[Int(slot)], world.blocks())
            and tape.label() returns label {
          label.day > storm_day
        }
      }
  }

  claim if succeeds {
    every slot: Slot {
      timeline.is_resumed(
        result.timeline.vault.tapes[Int(slot)],
        old found[Int(slot)],
        world.blocks(),
      )
    }
  }

  game = Game {
    timeline: Timeline.resume(progress.drive, world, found),
    traveller: progress.traveller,
  }

  if game.is_lost() and not progress.is_lost {
    fail Stranded { damaged: game.timeline.vault.damaged_slots() }
  }

  game
}

// The harm to avoid: some part of the game that a save leaves out. Only a warning ends, and the
// report of the last backup, which the player has had.
pub proof fn resumes_exactly(game: Game, found: [Tape?; 5]) {
  require every slot: Slot { found[Int(slot)] == game.timeline.vault.tapes[Int(slot)] }
  claim Game.resume(game.progress(), game.timeline.world, found) returns resumed
    and identical(resumed, Game { ..game, last_backup: none, warned_of: none })
}
